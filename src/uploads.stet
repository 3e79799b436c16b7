// Importers upload their lists.
import format
import json { Json }
import sql { Row }
import server/db { Tx }
import server/http
import server/row
import server/verbs { Verbs }
import ./access { Importer }
import ./directory
import ./plans { Plan }
import ./snapshots { Snapshot }

// The limits for a route that works on everyone at once, and may have to wait for its turn.
pub const whole_directory = http.Options { memory: 1 << 30, cpu: 30s, time_limit: 5m }

pub fn add_routes(edit router: http.Router<Text>) {
  whole_list = http.Options { ..whole_directory, max_body: 32 << 20 }
  router.with(whole_list, group => group.change("POST /sources/:source/uploads", upload))
}

// `held` is how many of the list's rows are waiting afterward, including any that were already.
data Counts is Json, Row {
  created: Int,
  updated: Int,
  deactivated: Int,
  reactivated: Int,
  held: Int,
}

fn counts_of(plan: Plan, held_before: Int) -> Counts {
  Counts {
    created: plan.newcomers.size,
    updated: plan.changes.count(change => change.effect == :updated),
    deactivated: plan.changes.count(change => change.effect == :deactivated),
    reactivated: plan.changes.count(change => change.effect == :reactivated),
    held: held_before - plan.closed_holds.size + plan.opened_holds.size,
  }
}

// `upload_id` is none if the snapshot changed nothing, since then there's nothing to record.
data Receipt { upload_id: Int?, counts: format.Flat<Counts> }
Receipt is Json { writes_null = true }

fn upload(importer: Importer, edit tx: Tx, snapshot: Snapshot) -> Receipt {
  rows = snapshot.entries()
  roster = importer.roster
  access.take_turn(edit tx)
  held = directory.held_rows(edit tx, roster)
  plan = plans.plan(directory.everyone(edit tx), roster, held, rows, Clock.now())
  counts = counts_of(plan, held.size)
  if plan == Plan {} {
    return Receipt { upload_id: none, counts: format.Flat(counts) }
  }

  upload_id = row.required(tx.execute_one<Int>("""
    insert into {access.uploads_of(roster)} (source, created, updated, deactivated, reactivated, held)
    values ({roster}, {counts.created}, {counts.updated}, {counts.deactivated},
      {counts.reactivated}, {counts.held})
    returning id
    """))
  directory.save(edit tx, roster, upload_id, plan)
  Receipt { upload_id, counts: format.Flat(counts) }
}
