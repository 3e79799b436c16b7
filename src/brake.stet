// An upload that would drop or replace more people than its list's limit is kept as that list's
// pending snapshot, until the administrator approves it.
import codec
import error
import json { Json }
import sha256
import sql { Row }
import server/db { Tx }
import server/http
import server/row
import server/verbs { Verbs }
import ./access { Admin, Bearer, Importer }
import ./matching
import ./reports { Report }
import ./snapshots { Snapshot }
import ./sources { Roster }
import ./turns
import ./uploads { Receipt }

pub fn add_routes(edit router: http.Router<Bearer>) {
  router.query("GET /sources/:source/limit", show_limit)
  router.with(turns.whole_directory, group => {
    group.change("PUT /sources/:source/limit", set_limit)
    group.query("GET /sources/:source/pending", show_pending)
    group.change("POST /sources/:source/pending/approve", approve)
    group.change("DELETE /sources/:source/pending", delete_pending)
  })
}

// ## Limits

// How many people one upload may drop or replace. With none, there's no limit.
pub data Limit is Row { limit: Int? }
pub Limit is Json { writes_null = true }

pub fn Limit.stops(self, at_risk: Int) -> Bool { @limit is some(most) and at_risk > most }

pub fn limit_of(edit tx: Tx, roster: Roster) -> Limit {
  row.required(tx.one<Limit>("select risk_limit as limit from {access.source_row(roster)}"))
}

fn show_limit(importer: Importer, edit tx: Tx) -> Limit { limit_of(edit tx, importer.roster) }

type WholeNumber = Int where it >= 0

// A null takes the brake off, but leaving the field out mustn't.
data NewLimit is Json { limit: WholeNumber?? }

// The limit is in a table that each turn locks, so it can't change during an upload.
fn set_limit(admin: Admin, edit tx: Tx, source: Roster, new: NewLimit) -> Limit {
  limit: Int? = error.check_field("limit", new.limit, "is needed")
  tx.must_change(
    "update {access.sources_for_admin(admin)} set risk_limit = {limit} where name = {source}"
  )
  Limit { limit }
}

// ## Pending snapshots

pub fn keep_pending(edit tx: Tx, roster: Roster, snapshot: Snapshot) {
  tx.execute("""
    insert into {access.pending_of(roster)} (source, snapshot) values ({roster}, {json.encode(snapshot)})
    on conflict (source) do update set snapshot = excluded.snapshot
    """)
}

pub fn discard_pending(edit tx: Tx, roster: Roster) {
  tx.execute("delete from {access.pending_of(roster)}")
}

// Only the snapshot is kept, since what it would do changes with the directory.
fn pending_snapshot(edit tx: Tx, roster: Roster) -> Snapshot {
  error.found(
    tx.one<json.AsText<Snapshot>>("select snapshot from {access.pending_of(roster)}")
  ).value
}

fn seal_of(report: Report) -> Text { codec.hex(sha256.sha256(json.encode(report))) }

data SealedReport is Json { report: Report, seal: Text }

fn show_pending(importer: Importer, edit tx: Tx) -> SealedReport {
  turns.look_without_turn(edit tx)
  rows = pending_snapshot(edit tx, importer.roster).entries()
  report = uploads.propose(edit tx, importer.roster, rows).report
  seal = seal_of(report)
  SealedReport { report, seal }
}

data Approval is Json { seal: Text }

fn approve(admin: Admin, edit tx: Tx, source: Roster, approval: Approval) -> Receipt {
  // It plans the snapshot that's pending in its turn, and checks the seal that was sent.
  claim before pending_snapshot(_, list) { list == source and turns.take_turn returned _ }
  claim before uploads.propose(_, list, sent) {
    list == source
      and matching.are_distinct(sent)
      and any Snapshot.entries(snapshot) returned entries {
        entries == sent and any pending_snapshot returned found { found == snapshot }
      }
  }

  claim before require_seal(_, _, seal) { seal == approval.seal }
  claim if succeeds { uploads.apply returned _ }

  turns.take_turn(edit tx, admin.id)
  rows = pending_snapshot(edit tx, source).entries()
  proposal = uploads.propose(edit tx, source, rows)
  require_seal(admin, proposal.report, approval.seal)
  uploads.apply(edit tx, source, proposal)
}

fn require_seal(_: Admin, report: Report, seal: Text) {
  claim if succeeds {
    any seal_of(sealed) returned right { sealed == report and right == seal }
  }

  if seal_of(report) != seal {
    fail error.conflict("That isn't the report's seal now. Read it again.", code: "report_changed")
  }
}

fn delete_pending(importer: Importer, edit tx: Tx) {
  turns.take_turn(edit tx, importer.bearer)
  tx.must_change("delete from {access.pending_of(importer.roster)}")
}
