// Importers upload their lists.
import format
import json { Json }
import sql { Row }
import server/db { Tx }
import server/http
import server/row
import server/verbs { Verbs }
import ./access { Importer }
import ./directory
import ./plans { Plan }
import ./snapshots { Snapshot }

pub fn add_routes(edit router: http.Router<Text>) {
  whole_list = http.Options { max_body: 32 << 20, memory: 1 << 30, cpu: 30s, time_limit: 5m }
  router.with(whole_list, group => group.change("POST /sources/:source/uploads", upload))
}

data Counts is Json, Row { created: Int, updated: Int, deactivated: Int, reactivated: Int }

fn counts_of(plan: Plan) -> Counts {
  Counts {
    created: plan.newcomers.size,
    updated: plan.changes.count(change => change.effect == :updated),
    deactivated: plan.changes.count(change => change.effect == :deactivated),
    reactivated: plan.changes.count(change => change.effect == :reactivated),
  }
}

// `upload_id` is none if the snapshot changed nothing, since then there's nothing to record.
data Receipt { upload_id: Int?, counts: format.Flat<Counts> }
Receipt is Json { writes_null = true }

fn upload(importer: Importer, edit tx: Tx, snapshot: Snapshot) -> Receipt {
  rows = snapshot.entries()
  roster = importer.roster
  access.take_turn(edit tx)
  plan = plans.plan(directory.everyone(edit tx), roster, rows, Clock.now())
  counts = counts_of(plan)
  if plan == Plan {} {
    return Receipt { upload_id: none, counts: format.Flat(counts) }
  }

  upload_id = row.required(tx.execute_one<Int>("""
    insert into {access.uploads_of(roster)} (source, created, updated, deactivated, reactivated)
    values ({roster}, {counts.created}, {counts.updated}, {counts.deactivated}, {counts.reactivated})
    returning id
    """))
  directory.save(edit tx, roster, upload_id, plan)
  Receipt { upload_id, counts: format.Flat(counts) }
}
