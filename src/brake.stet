// Stops an upload that would drop or replace more people than its list's limit.
import error
import json { Json }
import sql { Row }
import server/db { Tx }
import server/http
import server/row
import server/verbs { Verbs }
import ./access { Admin, Bearer, Importer }
import ./sources { Roster }
import ./uploads

pub fn add_routes(edit router: http.Router<Bearer>) {
  router.query("GET /sources/:source/limit", show_limit)
  router.with(uploads.whole_directory, group => {
    group.change("PUT /sources/:source/limit", set_limit)
  })
}

// How many people one upload may drop or replace. With none, there's no limit.
pub data Limit is Row { limit: Int? }
pub Limit is Json { writes_null = true }

pub fn Limit.stops(self, at_risk: Int) -> Bool { @limit is some(most) and at_risk > most }

pub fn limit_of(edit tx: Tx, roster: Roster) -> Limit {
  row.required(tx.one<Limit>("select risk_limit as limit from {access.source_row(roster)}"))
}

fn show_limit(importer: Importer, edit tx: Tx) -> Limit { limit_of(edit tx, importer.roster) }

type WholeNumber = Int where it >= 0

// A null takes the brake off, but leaving the field out mustn't.
data NewLimit is Json { limit: WholeNumber?? }

// The limit is in a row that each turn locks, so it can't change during an upload.
fn set_limit(admin: Admin, edit tx: Tx, source: Roster, new: NewLimit) -> Limit {
  limit: Int? = error.check_field("limit", new.limit, "is needed")
  tx.must_change(
    "update {access.sources_for_admin(admin)} set risk_limit = {limit} where name = {source}"
  )
  Limit { limit }
}
