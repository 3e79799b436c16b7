// Who is calling, and which rows they may reach. A statement takes each table from one of these
// functions.

import keys
import sql { Row }
import server/auth
import server/http { Staff }
import server/tables
import ./sources { Roster }

// ## Callers

// In order of rank, since the library knows a role by its number.
pub type Role = person | importer | admin

pub type Admin = Staff<Text>

data SourceName is Row { name: Roster }

fn importer_id(roster: Roster) -> Text { "importer:{roster.name}" }

// The admin's token is a setting. Every other is stored, as its hash.
pub fn sign_in(request: http.SignInRequest, admin_token: keys.Key) -> auth.SignIn<Text> {
  proof = auth.verify_key("ADMIN_TOKEN", request.bearer(), admin_token) catch e {
    return auth.key_unavailable(e)
  }

  if proof is not none {
    return auth.by_proof_lookup(proof, _ => :found("admin", Int(Role.admin)))
  }

  auth.by_hash(request.bearer(), hash => {
    source = Sources.whole().find_by_token<SourceName>("token_hash", hash) else return :unknown
    :found(importer_id(source.name), Int(Role.importer))
  })
}

// ## Tables

pub type Sources {}
Sources is tables.Shared { name = "source" }

pub fn sources_for_admin(_: Admin) -> sql.Writable<Sources, sql.Everyone> { Sources.rows() }
