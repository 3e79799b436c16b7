// The administrator hands out tokens. A new one ends its holder's last.
import server/auth
import server/db { Tx }
import server/http
import server/verbs { Verbs }
import ./access { Admin, Bearer }
import ./brake
import ./sources { Roster }
import ./turns

// A token is never stored, so a retry can't be sent the same one. It gets a new one.
pub fn add_routes(edit router: http.Router<Bearer>) {
  // Either may have to wait for the upload that's being applied, however long that may take.
  router.with(turns.long_wait, group => {
    group.change("POST /sources/:source/token", replace_importer_token, key: :ignored)
    group.change("POST /people/:id/token", replace_person_token, key: :ignored)
  })
}

fn replace_importer_token(admin: Admin, edit tx: Tx, source: Roster) -> http.Response {
  turns.allow_pauses(edit tx)
  token = auth.new_token()
  tx.must_change(
    "update {access.sources_for_admin(admin)} set token_hash = {token.hash} where name = {source}"
  )

  // The last token may have leaked. That update waited for any upload, so none can follow this.
  brake.discard_pending(edit tx, source)
  http.json_with_token(201, "token", token)
}

fn replace_person_token(admin: Admin, edit tx: Tx, id: Int) -> http.Response {
  turns.allow_pauses(edit tx)
  token = auth.new_token()
  tx.must_change(
    "update {access.persons_for_admin(admin)} set token_hash = {token.hash} where id = {id}"
  )
  http.json_with_token(201, "token", token)
}
