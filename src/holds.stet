// The administrator sees the rows that were held.
import json { Json }
import sql { Row }
import server/db { Page }
import server/http
import server/owned
import server/verbs { Verbs }
import ./access { Admin }
import ./matching { Doubt }
import ./people { Entry }
import ./sources { Roster }

pub fn add_routes(edit router: http.Router<Text>) { router.read("GET /holds", list_holds) }

data StoredHold is Json, Row {
  id: Int,
  source: Roster,
  row: Entry,
  doubt: Doubt,
  candidates: List<Int>,
}

fn list_holds(admin: Admin, paging: owned.Wanted<100>) -> Page<StoredHold> {
  db.page<StoredHold>(access.open_holds_for_admin(admin), "id", paging.page())
}
