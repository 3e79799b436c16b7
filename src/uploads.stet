// Importers preview and upload their lists, and reverse uploads.
import error
import format
import json { Json }
import sql { Row }
import server/db { Page, Tx }
import server/http
import server/owned
import server/row
import server/verbs { Verbs }
import ./access { Bearer, Importer }
import ./brake { Limit }
import ./directory
import ./matching
import ./people { Entry }
import ./plans { Plan }
import ./reports { Counts, Report }
import ./snapshots { Snapshot }
import ./sources { Roster }
import ./turns

pub fn add_routes(edit router: http.Router<Bearer>) {
  router.with(turns.with_snapshot, group => {
    group.change("POST /sources/:source/uploads", upload)
    group.query("POST /sources/:source/previews", preview)
  })

  router.with(turns.whole_directory, group => {
    group.change("POST /sources/:source/uploads/:id/reverse", reverse_upload)
    group.query("GET /sources/:source/uploads/:id", show_upload)
  })

  router.read("GET /sources/:source/uploads", list_uploads)
}

// What a snapshot would do to a list.
pub data Proposal { plan: Plan, report: Report }

// A preview, a pending report and an upload all come through here, so that they agree.
pub fn propose(edit tx: Tx, roster: Roster, take rows: List<Entry>) -> Proposal {
  // It plans the rows against what's stored now.
  claim before plans.plan(people, list, waiting, sent, _, decision) {
    list == roster
      and decision is none
      and sent == rows
      and (any directory.concerned(_, asked, holds, entries, _) returned found {
        asked == list and holds == waiting and entries == sent and identical(found.outlined, people)
      })
      and any directory.held_rows(_, asked) returned found { asked == list and found == waiting }
  }

  // Its report is of that plan.
  claim if succeeds {
    any plans.plan(people, _, waiting, _, _, _) returned planned {
      planned == result.plan
        and any reports.report_of(described, known, list, holds) returned report {
          described == planned
            and identical(known, people)
            and list == roster
            and holds == waiting
            and report == result.report
        }
    }
  }

  held = directory.held_rows(edit tx, roster)
  input = directory.concerned(edit tx, roster, held, rows)
  plan = plans.plan(input.outlined, roster, held, rows, Clock.now())
  drop(rows)  // This makes room for the report, which has its own copies.
  report = reports.report_of(plan, input.outlined, roster, held)
  Proposal { plan, report }
}

data Preview is Json { report: Report, needs_approval: Bool }

fn preview(importer: Importer, edit tx: Tx, snapshot: Snapshot) -> Preview {
  turns.look_without_turn(edit tx)
  report = propose(edit tx, importer.roster, snapshot.entries()).report
  needs_approval = brake.limit_of(edit tx, importer.roster).stops(report.at_risk)
  Preview { report, needs_approval }
}

// `upload_id` is none if the snapshot changed nothing, since then there's nothing to record.
pub data Receipt { upload_id: Int?, counts: Counts }
pub Receipt is Json { writes_null = true }

data OverLimit is Json { at_risk: Int, limit: format.Flat<Limit> }

type Outcome = applied(Receipt) | pending(OverLimit)

Outcome is http.Reply {
  fn respond(take self) -> http.Response {
    match self {
      :applied(receipt) => http.json_of(200, receipt)
      :pending(over) => http.json_of(202, over)
    }
  }
}

fn upload(importer: Importer, edit tx: Tx, snapshot: Snapshot) -> Outcome {
  // It plans the snapshot for the caller's own list.
  claim before propose(_, list, sent) {
    list == importer.roster
      and matching.are_distinct(sent)
      and any Snapshot.entries(_) returned entries { entries == sent }
  }

  claim before directory.save(_, list, _, saved) {
    list == importer.roster and any plans.plan returned planned { planned == saved }
  }

  claim before access.uploads_of(list) { list == importer.roster and turns.take_turn returned _ }
  claim before brake.limit_of(_, _) { turns.take_turn returned _ }

  // It's only kept back if it's over the limit, and then none of it is applied.
  claim before brake.keep_pending(_, list, kept) {
    list == importer.roster and kept == snapshot and any propose returned made {
      any brake.limit_of returned found { found.limit is some(most) and made.report.at_risk > most }
    }
  }

  claim if succeeds { plans.plan returned _ }
  claim if succeeds {
    match result {
      :applied(_) => apply returned _ and brake.keep_pending never called
      :pending(_) => brake.keep_pending returned _ and apply never called
    }
  }

  rows = snapshot.entries()
  roster = importer.roster
  turns.take_turn(edit tx, importer.bearer)
  proposal = propose(edit tx, roster, rows)
  (at_risk, limit) = (proposal.report.at_risk, brake.limit_of(edit tx, roster))
  if not limit.stops(at_risk) { return :applied(apply(edit tx, roster, proposal)) }
  brake.keep_pending(edit tx, roster, snapshot)
  :pending(OverLimit { at_risk, limit: format.Flat(limit) })
}

pub fn apply(edit tx: Tx, roster: Roster, take proposal: Proposal) -> Receipt {
  claim before directory.save(_, list, _, saved) { list == roster and saved == proposal.plan }
  claim if succeeds { (proposal.plan == Plan {}) == (directory.save never called) }
  claim if succeeds { brake.discard_pending(roster: roster) returned _ }

  brake.discard_pending(edit tx, roster)
  Proposal { plan, report } = take proposal
  counts = report.counts
  if plan == Plan {} { return Receipt { upload_id: none, counts } }

  upload_id = row.required(tx.execute_one<Int>("""
    insert into {access.uploads_of(roster)} (source, created, updated, deactivated, reactivated, held)
    values ({roster}, {counts.created}, {counts.updated}, {counts.deactivated},
      {counts.reactivated}, {counts.held})
    returning id
    """))
  tx.execute("""
    insert into {access.reports_of(roster)} (upload_id, source, body)
    values ({upload_id}, {roster}, {json.encode(report)})
    """)
  directory.save(edit tx, roster, upload_id, plan)
  Receipt { upload_id, counts }
}

data Upload is Row { id: Int, uploaded_at: Moment, reversed_at: Moment?, counts: Counts }
Upload is Json { writes_null = true }

fn list_uploads(importer: Importer, paging: owned.Wanted<100>) -> Page<Upload> {
  db.page<Upload>(access.uploads_of(importer.roster), "id desc", paging.page())
}

// `report` is none for an upload from before reports were kept.
data UploadInFull { upload: format.Flat<Upload>, report: json.RawJson? }
UploadInFull is Json { writes_null = true }

fn show_upload(importer: Importer, edit tx: Tx, id: Int) -> UploadInFull {
  found = error.found(tx.find<Upload>(access.uploads_of(importer.roster), id))
  report = tx.one<json.AsText<json.RawJson>>(
    "select body from {access.reports_of(importer.roster)} where upload_id = {id}"
  )
  UploadInFull { upload: format.Flat(found), report: report?.value }
}

// Each snapshot replaces the one before it, so only the latest has anything to undo.
fn reverse_upload(importer: Importer, edit tx: Tx, id: Int) -> Upload {
  claim before directory.undo(_, list, undone) { list == importer.roster and undone == id }
  claim before access.uploads_of(list) { list == importer.roster and turns.take_turn returned _ }
  claim if succeeds { directory.undo returned _ }

  roster = importer.roster
  turns.take_turn(edit tx, importer.bearer)
  uploads = access.uploads_of(roster)
  found = error.found(tx.find<Upload>(uploads, id))
  if found.reversed_at is not none {
    fail error.conflict("That upload has already been reversed.", code: "already_reversed")
  }

  if directory.latest_upload(edit tx, roster) != id {
    fail error.conflict("Reverse this list's later uploads first.", code: "not_latest")
  }

  directory.undo(edit tx, roster, id)
  row.required(
    tx.execute_one<Upload>("update {uploads} set reversed_at = now() where id = {id} returning *")
  )
}
