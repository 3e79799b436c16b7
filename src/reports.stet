// Says whom a plan changes or holds a row for, and which of those a bad export could have caused.
// It shows only the rows of the plan's own list.
import json { Json }
import sql { Row }
import unicode
import ./matching { Doubt, Hold, has_unique_ids }
import ./people { Entry, People, listing_in, person_in }
import ./plans { Change, Effect, Plan }
import ./sources { Roster }

// `held` is how many of the list's rows are waiting afterward, including any that were already.
pub data Counts is Json, Row {
  created: Int,
  updated: Int,
  deactivated: Int,
  reactivated: Int,
  held: Int,
}

pub type Risk =
  | dropped   // The list drops them, even if the other list keeps them active.
  | replaced  // Their id has, or is held with, what seems to be someone else's row.

// A plan's change or newcomer, as a report shows it. `before` is the list's last row for them, even
// if it had dropped them.
pub data ChangedRow { effect: Effect, person_id: Int?, before: Entry?, after: Entry?, risk: Risk? }
pub ChangedRow is Json { writes_null = true }

// A decision can apply any of a list's held rows, and isn't braked. So a row's risk is counted when
// it's first held.
pub data HeldRow { row: Entry, doubt: Doubt, candidates: List<Int>, risk: Risk? }
pub HeldRow is Json { writes_null = true }

pub data Report is Json {
  counts: Counts,
  changes: List<ChangedRow>,
  holds: List<HeldRow>,
  at_risk: Int,
}

// `people` and `held` are what the plan was made from.
pub fn report_of(plan: Plan, people: People, roster: Roster, held: [Hold]) -> Report {
  // It has each change and newcomer of the plan, and nothing else.
  claim result.changes.size == plan.changes.size + plan.newcomers.size
  claim every planned in plan.changes {
    any shown in result.changes { describes(shown, planned, people, roster) }
  }

  claim every entry in plan.newcomers { result.changes.has(creation_of(entry)) }
  claim every shown in result.changes {
    (any planned in plan.changes { describes(shown, planned, people, roster) })
      or any entry in plan.newcomers { shown == creation_of(entry) }
  }

  claim every hold: Hold {
    (any shown in result.holds { shown.hold() == hold })
      == (plan.opened_holds.has(hold)
        or (held.has(hold) and not plan.closed_holds.has(hold.entry.id)))
  }

  claim if has_unique_ids(people, roster) {
    every shown in result.holds {
      shown.risk
        == if is_newly_risky_row(shown.row, people, roster, held) { :replaced } else { none }
    }
  }

  claim result.at_risk
    == result.changes.count(shown => shown.risk is not none)
      + result.holds.count(shown => shown.risk is not none)
  claim result.changes.count(shown => shown.risk is not none)
    == plan.changes.count(planned => is_risky_change(planned, people, roster))

  var changes = plan.changes.map(change => describe(change, people, roster))
  spec risky = plan.changes.count(planned => is_risky_change(planned, people, roster))
  prove changes.count(shown => shown.risk is not none) == risky
  for entry in plan.newcomers {
    invariant changes.count(shown => shown.risk is not none) == risky

    changes.push(ChangedRow {
      effect: :created,
      person_id: none,
      before: none,
      after: entry,
      risk: none,
    })
  }

  changes.sort_by(change => change.row_id())

  closed = Set.of(plan.closed_holds)
  waiting = held.filter(hold => not closed.has(hold.entry.id)) + plan.opened_holds
  var holds = describe_holds(waiting, people, roster, held)
  holds.sort_by(hold => hold.row.id[..])

  counts = Counts {
    created: changes.count(change => change.effect == :created),
    updated: changes.count(change => change.effect == :updated),
    deactivated: changes.count(change => change.effect == :deactivated),
    reactivated: changes.count(change => change.effect == :reactivated),
    held: holds.size,
  }

  at_risk =
    changes.count(change => change.risk is not none) + holds.count(hold => hold.risk is not none)
  Report { counts, changes, holds, at_risk }
}

fn describe(change: Change, people: People, roster: Roster) -> ChangedRow {
  claim describes(result, change, people, roster)
  claim (result.risk is not none) == is_risky_change(change, people, roster)

  before = person_in(people, change.person_id).listing(roster)?.entry
  after: Entry? = if change.listing.dropped_at is none { change.listing.entry } else { none }
  risk = risk_of(before, after)
  ChangedRow { effect: change.effect, person_id: change.person_id, before, after, risk }
}

// `earlier` has the list's holds from before. Those have been counted already.
fn describe_holds(
  take holds: List<Hold>,
  people: People,
  roster: Roster,
  earlier: [Hold],
) -> List<HeldRow> {
  claim result.size == holds.size
  claim every at, shown in result { shown.hold() == holds[at] }
  claim if has_unique_ids(people, roster) {
    every shown in result {
      shown.risk
        == if is_newly_risky_row(shown.row, people, roster, earlier) { :replaced } else { none }
    }
  }

  by_id = matching.people_by_id(people, roster)
  counted = Set.of(earlier.map(hold => identity_of(hold.entry)))
  holds.map(hold => {
    last =
      by_id.get(hold.entry.id).map(id => person_in(people, id).listing(roster)?.entry) else none
    risk = if counted.has(identity_of(hold.entry)) { none } else { risk_of(last, hold.entry) }
    HeldRow { row: hold.entry, doubt: hold.doubt, candidates: hold.candidates, risk }
  })
}

fn identity_of(row: Entry) -> (Text, Text, Text) { (row.id, row.name, row.email) }

fn risk_of(before: Entry?, after: Entry?) -> Risk? {
  row = after else return :dropped
  last = try before
  is_another = last.email != row.email and not matching.is_same_name(last.name, row.name)
  if last.id == row.id and is_another { :replaced } else { none }
}

fn ChangedRow.row_id(self) -> Str {
  if @after is some(row) { return row.id }
  (@before else panic("a list only drops someone whom it had")).id
}

// ## The rules
// These call none of the code above, so that one slip can't change both.

spec fn creation_of(entry: Entry) -> ChangedRow {
  ChangedRow { effect: :created, person_id: none, before: none, after: entry, risk: none }
}

pub spec fn HeldRow.hold(self) -> Hold {
  Hold { entry: @row, doubt: @doubt, candidates: @candidates }
}

spec fn last_row(people: People, roster: Roster, person_id: Int) -> Entry? {
  listing_in(try people.get(person_id), roster)?.entry
}

spec fn describes(shown: ChangedRow, planned: Change, people: People, roster: Roster) -> Bool {
  shown.person_id == planned.person_id
    and shown.effect == planned.effect
    and shown.before == last_row(people, roster, planned.person_id)
    and if planned.listing.dropped_at is none {
      shown.after == planned.listing.entry
        and shown.risk == if is_risky_change(planned, people, roster) { :replaced } else { none }
    } else {
      shown.after is none and shown.risk == :dropped
    }
}

pub spec fn is_risky_change(planned: Change, people: People, roster: Roster) -> Bool {
  planned.listing.dropped_at is not none
    or (last_row(people, roster, planned.person_id) is some(last)
      and replaces(planned.listing.entry, last))
}

pub spec fn replaces(row: Entry, last: Entry) -> Bool {
  last.id == row.id
    and last.email != row.email
    and unicode.name_key(last.name) != unicode.name_key(row.name)
}

// The row would replace whoever has its id, if it were applied.
pub spec fn is_risky_row(row: Entry, people: People, roster: Roster) -> Bool {
  any _, person in people {
    listing_in(person, roster) is some(last) and replaces(row, last.entry)
  }
}

pub spec fn is_held_already(row: Entry, held: [Hold]) -> Bool {
  any hold in held {
    hold.entry.id == row.id and hold.entry.name == row.name and hold.entry.email == row.email
  }
}

pub spec fn is_newly_risky_row(row: Entry, people: People, roster: Roster, held: [Hold]) -> Bool {
  is_risky_row(row, people, roster) and not is_held_already(row, held)
}
