// Who is calling, and which rows they may reach. A statement takes each table from one of these
// functions.

import error
import keys
import sql { Row }
import server/auth
import server/db { Tx }
import server/http { SignedIn, Staff }
import server/tables
import server/verbs
import ./sources { Roster }

// ## Callers

// In order of rank, since the library knows a role by its number.
pub type Role = person | importer | admin

pub type TokenHash = [u8; 32]

// Whose token a request came with. It may be replaced while the request waits, so a write checks
// the hash again once it has its lock.
pub type Bearer = admin | importer(Roster, TokenHash) | person(Int, TokenHash)

pub type Admin = Staff<Bearer>

// The importer of the list that the path's :source names, or the admin.
pub check Importer { pub readonly roster: Roster, pub readonly bearer: Bearer }

pub data InSource { source: Roster }

pub Importer is verbs.Caller<Bearer> {
  checks = ["importer of this list"]
  fn admit(take by: SignedIn<Bearer>, given: InSource, edit _tx: verbs.NoDatabase) -> Importer {
    is_own_list = by.id is :importer(roster, _) and roster == given.source
    if by.id != :admin and not is_own_list { fail error.forbidden() }
    Importer { roster: given.source, bearer: by.id }
  }
}

// Someone in the directory. Their token only works while they're active.
pub check Member { pub readonly person_id: Int, token_hash: TokenHash }

pub Member is verbs.Caller<Bearer> {
  checks = ["active person"]
  fn admit(take by: SignedIn<Bearer>, _given: (), edit tx: Tx) -> Member {
    active_person(by.id, edit tx)
  }
}

// Whoever may look people up, which is any active person or the admin.
pub check Reader { pub readonly sees_leavers: Bool }

pub Reader is verbs.Caller<Bearer> {
  checks = ["active person or admin"]
  fn admit(take by: SignedIn<Bearer>, _given: (), edit tx: Tx) -> Reader {
    is_admin = by.id == :admin
    if not is_admin { _ = active_person(by.id, edit tx) }
    Reader { sees_leavers: is_admin }
  }
}

fn active_person(bearer: Bearer, edit tx: Tx) -> Member {
  :person(person_id, token_hash) = bearer else fail error.forbidden()
  _ = tx.one<Int>(
    "select person_id from {current_listings()} where person_id = {person_id} limit 1"
  ) else fail error.forbidden("You've been deactivated.", code: "deactivated")
  Member { person_id, token_hash }
}

pub fn token_replaced() -> error.Error { error.new(401, code: "token_replaced") }

// Fails if an importer's token has been replaced since their request arrived.
pub fn require_current_token(edit tx: Tx, bearer: Bearer) {
  :importer(_, hash) = bearer else return
  if tx.one<Text>("select name from {Sources.rows()} where token_hash = {hash}") is none {
    fail token_replaced()
  }
}

data PersonId is Row { id: Int }
data SourceName is Row { name: Roster }

// Idempotency keys and the log go by this, so it stays the same when a token is replaced.
fn account_id(bearer: Bearer) -> Text {
  match bearer {
    :admin => "admin"
    :importer(roster, _) => "importer:{roster.name}"
    :person(person_id, _) => "person:{person_id}"
  }
}

// The admin's token is a setting. Every other is stored, as its hash.
pub fn sign_in(request: http.SignInRequest, admin_token: keys.Key) -> auth.SignIn<Bearer> {
  proof = auth.verify_key("ADMIN_TOKEN", request.bearer(), admin_token) catch e {
    return auth.key_unavailable(e)
  }

  if proof is not none {
    return auth.by_proof_lookup_with_id(
      proof,
      _ => :found(Bearer.admin, Int(Role.admin)),
      account_id,
    )
  }

  auth.by_hash_with_id(request.bearer(), find_bearer, account_id)
}

fn find_bearer(take hash: TokenHash) -> auth.LookupResult<Bearer> {
  if Persons.whole().find_by_token<PersonId>("token_hash", hash) is some(person) {
    return :found(:person(person.id, hash), Int(Role.person))
  }

  source = Sources.whole().find_by_token<SourceName>("token_hash", hash) else return :unknown
  :found(:importer(source.name, hash), Int(Role.importer))
}

// ## Tables

pub type Sources {}
Sources is tables.Shared { name = "source" }

pub fn sources_for_admin(_: Admin) -> sql.Writable<Sources, sql.Everyone> { Sources.rows() }

pub fn source_row(roster: Roster) -> sql.Rows<Sources> {
  Sources.rows().where("name = {roster}").read_only()
}

pub type Persons {}
Persons is tables.Shared { name = "person" }

pub fn persons() -> sql.Rows<Persons> { Persons.rows().read_only() }

// It has no row once their token has been replaced.
pub fn own_person(member: Member) -> sql.Writable<Persons, sql.Everyone> {
  Persons.rows().where("id = {member.person_id} and token_hash = {member.token_hash}")
}

pub fn persons_for_admin(_: Admin) -> sql.Writable<Persons, sql.Everyone> { Persons.rows() }

// An upload can add people, but has no way to write to what they've set for themselves.
pub fn add_persons(
  edit tx: Tx,
  roster: Roster,
  source_ids: [Text],
  emails: [Text],
) -> List<Origin> {
  tx.execute_all<Origin>("""
    insert into {Persons.rows()} (first_source, first_source_id, first_email)
    select {roster}, sent.source_id, sent.email
    from unnest({source_ids}::text[], {emails}::text[]) sent (source_id, email)
    returning *
    """)
}

// Puts those of `ids` who have no listing left last in the order of removal, all at one place.
pub fn note_removals(edit tx: Tx, ids: [Int]) {
  tx.execute("""
    update {Persons.rows()} set removal_order = (select nextval('removal_order'))
    where id = any({ids})
      and not exists (select 1 from {open_listings()} found where found.person_id = person.id)
    """)
}

pub data Origin is Row { id: Int, first_source_id: Text?, first_email: Text? }

pub type Uploads {}

Uploads is tables.Shared {
  name = "upload"
  fixed = ["source"]
}

pub fn uploads_of(roster: Roster) -> sql.Writable<Uploads, sql.Everyone> {
  Uploads.rows().restrict_to("source = {roster}")
}

pub type Reports {}

Reports is tables.Shared {
  name = "report"
  fixed = ["upload_id", "source", "body"]
}

pub fn reports_of(roster: Roster) -> sql.Writable<Reports, sql.Everyone> {
  Reports.rows().restrict_to("source = {roster}")
}

pub type Pending {}
Pending is tables.Shared { name = "pending" }

pub fn pending_of(roster: Roster) -> sql.Writable<Pending, sql.Everyone> {
  Pending.rows().restrict_to("source = {roster}")
}

pub type Listings {}

// A listing or a hold is history, so the only column that an update may set is `closed_in`.
Listings is tables.Shared {
  name = "listing"
  fixed = [
    "source", "person_id", "source_id", "name", "email", "title", "department", "agency", "phone",
    "manager", "groups", "dropped_at", "opened_in",
  ]
}

pub fn open_listings() -> sql.Rows<Listings> {
  Listings.rows().where("closed_in is null").read_only()
}

pub fn current_listings() -> sql.Rows<Listings> { open_listings().where("dropped_at is null") }

// All of one list's current listings. They have an index, whose condition is spelled this way so
// that no other query can use it. Just after a large upload, Postgres takes that index to be tiny,
// and would scan it once for each person.
pub fn whole_list(roster: Roster) -> sql.Rows<Listings> {
  listings_of(roster).where("num_nulls(closed_in, dropped_at) = 2").read_only()
}

pub fn listings_of(roster: Roster) -> sql.Writable<Listings, sql.Everyone> {
  Listings.rows().where("source = {roster}")
}

pub type Holds {}

Holds is tables.Shared {
  name = "hold"
  fixed = [
    "id", "source", "source_id", "name", "email", "title", "department", "agency", "phone",
    "manager", "groups", "doubt", "candidates", "opened_in",
  ]
}

pub fn open_holds_for_admin(_: Admin) -> sql.Rows<Holds> {
  Holds.rows().where("closed_in is null").read_only()
}

pub fn holds_of(roster: Roster) -> sql.Writable<Holds, sql.Everyone> {
  Holds.rows().where("source = {roster}")
}
