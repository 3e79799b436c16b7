// Says whom a plan changes, and which of those changes a bad export could have caused. It shows
// only the rows of the plan's own list.
import json { Json }
import sql { Row }
import ./matching { Hold }
import ./people { Entry, People, person_in }
import ./plans { Plan }
import ./sources { Roster }

// `held` is how many of the list's rows are waiting afterward, including any that were already.
pub data Counts is Json, Row {
  created: Int,
  updated: Int,
  deactivated: Int,
  reactivated: Int,
  held: Int,
}

pub type Effect = created | updated | deactivated | reactivated

pub type Risk =
  | dropped   // The list drops them, even if the other list keeps them active.
  | replaced  // Their id now has what seems to be someone else's row.

// `before` is the list's last row for them, even if it had dropped them.
pub data Change { effect: Effect, person_id: Int?, before: Entry?, after: Entry?, risk: Risk? }
pub Change is Json { writes_null = true }

pub data Report is Json { counts: Counts, changes: List<Change>, holds: List<Hold>, at_risk: Int }

// `people` and `held` are what the plan was made from.
pub fn report_of(plan: Plan, people: People, roster: Roster, held: [Hold]) -> Report {
  var changes = plan.changes.map(change => describe(change, people, roster))
  for entry in plan.newcomers {
    changes.push(Change {
      effect: :created,
      person_id: none,
      before: none,
      after: entry,
      risk: none,
    })
  }

  changes.sort_by(change => change.row_id())

  closed = Set.of(plan.closed_holds)
  var holds = held.filter(hold => not closed.has(hold.entry.id)) + plan.opened_holds
  holds.sort_by(hold => hold.entry.id[..])

  counts = Counts {
    created: changes.count(change => change.effect == :created),
    updated: changes.count(change => change.effect == :updated),
    deactivated: changes.count(change => change.effect == :deactivated),
    reactivated: changes.count(change => change.effect == :reactivated),
    held: holds.size,
  }

  at_risk = changes.count(change => change.risk is not none)
  Report { counts, changes, holds, at_risk }
}

fn describe(change: plans.Change, people: People, roster: Roster) -> Change {
  before = person_in(people, change.person_id).listing(roster)?.entry
  after: Entry? = if change.listing.dropped_at is none { change.listing.entry } else { none }
  risk = risk_of(before, after)
  Change { effect: effect_of(change.effect), person_id: change.person_id, before, after, risk }
}

table effect_of(planned: plans.Effect) -> Effect {
  :updated     => :updated
  :deactivated => :deactivated
  :reactivated => :reactivated
}

fn risk_of(before: Entry?, after: Entry?) -> Risk? {
  row = after else return :dropped
  last = try before
  is_another = last.email != row.email and not matching.is_same_name(last.name, row.name)
  if last.id == row.id and is_another { :replaced } else { none }
}

fn Change.row_id(self) -> Str {
  if @after is some(row) { return row.id }
  (@before else panic("a list only drops someone whom it had")).id
}
