// Works out what a snapshot changes. A plan's listings and holds are all for the snapshot's own
// list, so it can't touch what another source said.
part plans/stages          // how rows are matched and held
part plans/rules           // what a plan has to be
part plans/stage_lemmas    // why it is
part plans/concerns        // why it needn't read everyone
part plans/promises        // what follows for the directory
part plans/promise_lemmas  // why that follows
part plans/repeats         // why a repeat changes nothing

import unicode
import ./matching {
  Decision, Hold, Match, Task, are_distinct, doubt_of, has_email, has_id, has_no_repeats,
  has_unique_ids,
}
import ./people { Entry, Listing, People, Person, current_entry, listing_in, other_list, person_in }
import ./reports
import ./snapshots
import ./sources { Roster }

// What a plan does to someone. Only its newcomers are `created`.
pub type Effect = created | updated | deactivated | reactivated

// The list's new listing for someone who is already in the directory.
pub data Change { person_id: Int, listing: Listing, effect: Effect }

pub data Plan {
  newcomers: List<Entry> = [],
  changes: List<Change> = [],
  opened_holds: List<Hold> = [],
  closed_holds: List<Text> = [],  // their rows' ids
}

// What a snapshot says about one person.
type Mention =
  | row(Entry)
  | maybe  // A held row may be about them, so they stay as they are until that's decided.
  | absent

// `held` has the list's rows that are waiting from before.
pub fn plan(
  people: People,
  roster: Roster,
  held: [Hold],
  rows: [Entry],
  now: Moment,
  decision: Decision? = none,
) -> Plan {
  // An upload never drops someone whose id is in it, and never gives their id's row to another. The
  // next claim says more, but only of a valid task. This one also holds if rows repeat an id or an
  // email, or if holds share an id, and it's stated without plans/rules.stet.
  claim if decision is none and has_unique_ids(people, roster) {
    every change in result.changes {
      every person_id, person in people {
        every row in rows {
          if has_id(person, roster, row.id) {
            if change.person_id == person_id { change.listing.dropped_at is none }
              and if change.listing.entry == row { change.person_id == person_id }
          }
        }
      }
    }
  }

  // It's just the plan that the rules call for. plans/promises.stet says what follows from that.
  spec task = Task { people, roster, rows, decision }
  claim if task.is_valid() and have_distinct_ids(held) { is_right_plan(task, held, now, result) }

  // Each stage holds more rows than the one before. plans/stages.stet describes them.
  matched = matching.match_rows(people, roster, rows, decision)
  hidden_held = with_hidden_held(matched, people, roster, held, rows, now, decision)
  holds_kept = with_holds_kept(hidden_held, people, held, rows, decision)
  taken_held = with_taken_held(holds_kept, people, roster, rows, now, decision)
  spec trace = Trace { held, matched, hidden_held, holds_kept, taken_held }
  prove if task.is_valid() and have_distinct_ids(held) {
    are_settled(task, trace) and fit_together(task, taken_held)
  } by {
    right_matches_fit(task, matched)
  }

  var result = Plan {}, holds = List<Hold>()
  for at, found in taken_held {
    invariant every entry: Entry {
      result.newcomers.has(entry)
        == any i in 0..at { taken_held[i] is :newcomer and rows[i] == entry }
    }

    invariant if task.is_valid() { are_distinct(result.newcomers) }
    invariant every hold: Hold {
      holds.has(hold) == any i in 0..at { is_hold_for(rows[i], taken_held[i], hold) }
    }

    invariant if task.is_valid() { have_distinct_ids(holds) }

    match found {
      :person(_) => {}
      :newcomer => result.newcomers.push(rows[at])
      :held(doubt, candidates) => holds.push(Hold { entry: rows[at], doubt, candidates })
    }
  }

  result.opened_holds = without(holds, held)
  result.closed_holds = ids_of(without(held, holds))
  result.changes = changes_for(taken_held, people, roster, rows, now)
  prove every hold: Hold { holds.has(hold) == is_waiting(task, taken_held, hold) }
  prove if task.is_valid() and have_distinct_ids(held) {
    is_planned_by(task, now, result, trace)
  } by {
    prove has_holds(task, taken_held, held, result)
  }

  result
}

fn changes_for(
  matches: [Match],
  people: People,
  roster: Roster,
  rows: [Entry],
  now: Moment,
) -> List<Change> {
  require matches.size == rows.size

  // Unlike the next claim, this holds even if two rows go to one person. The first claim of `plan`
  // needs that.
  claim every change in result { is_backed(people, roster, rows, matches, change) }

  spec task = Task { people, roster, rows, decision: none }
  claim if are_apart(task, matches) { has_changes(task, matches, now, result) }

  mentions = mentions_in(matches, rows)
  prove if are_apart(task, matches) {
    every person_id, person in people {
      next_listing(person.listing(roster), mentions.get(person_id) else :absent, now)
        == listing_after(task, matches, now, person_id)
    }
  }

  var changes = List<Change>()
  for person_id, person in people {
    invariant every change in changes { not _rest.has(change.person_id) }
    invariant every i in 0..changes.size {
      every j in 0..changes.size {
        if i != j { changes[i].person_id != changes[j].person_id }
      }
    }

    invariant if are_apart(task, matches) {
      every change in changes { is_right_change(task, matches, now, change) }
    }

    invariant if are_apart(task, matches) {
      every id, done in people {
        _rest.has(id)
          or listing_in(done, roster) == listing_after(task, matches, now, id)
          or any change in changes { change.person_id == id }
      }
    }

    before = person.listing(roster)
    listing = next_listing(before, mentions.get(person_id) else :absent, now) else continue
    if before == listing { continue }
    effect = effect_of(person, person.with_listing(roster, listing))
    changes.push(Change { person_id, listing, effect })
  }

  changes
}

pub type Refusal =
  | no_such_person
  | id_is_anothers    // The list has already used the row's id for someone else.
  | person_has_a_row  // Another row of the list is about that person.

// A decision plans the list's last snapshot again, with that one row settled. So it also drops
// whoever was kept only in case the row was theirs, and frees any rows that were waiting on it.
pub fn plan_decision(
  people: People,
  roster: Roster,
  held: [Hold],
  decision: Decision,
  now: Moment,
) -> Plan {
  // It's refused only if it would move a known id or give someone a second row, or if there's no
  // such person. Otherwise all that's promised of a plan holds of it.
  spec task = Task { people, roster, rows: last_snapshot(people, roster, held), decision }
  claim if has_unique_ids(people, roster) { succeeds == task.is_decision_allowed() }
  claim if succeeds {
    result == plan(people, roster, held, task.rows, now, decision)
  }

  rows = last_snapshot(people, roster, held)
  if refusal(people, roster, rows, decision) is some(reason) { fail reason }
  plan(people, roster, held, rows, now, decision)
}

fn refusal(people: People, roster: Roster, rows: [Entry], decision: Decision) -> Refusal? {
  claim if has_unique_ids(people, roster) {
    (result is none) == Task { people, roster, rows, decision }.is_decision_allowed()
  }

  if matching.people_by_id(people, roster).get(decision.row_id) is some(known) {
    return if decision.person_id == known { none } else { :id_is_anothers }
  }

  person = people.get(try decision.person_id) else return :no_such_person
  listing = try person.listing(roster)
  if rows.any(row => row.id == listing.entry.id) { :person_has_a_row } else { none }
}

// Each row is either held or a current listing. A hold's candidates have no other row.
fn last_snapshot(people: People, roster: Roster, held: [Hold]) -> List<Entry> {
  claim every row: Entry {
    result.has(row) == is_in_last_snapshot(people, roster, held, row)
  }

  claim if has_unique_ids(people, roster)
      and have_distinct_ids(held)
      and are_held_apart(people, roster, held) {
    has_no_repeats(result)
  }

  candidates = Set.of(held.flat_map(hold => copy hold.candidates))
  prove every person_id: Int {
    candidates.has(person_id) == any hold in held { hold.candidates.has(person_id) }
  }

  var rows = List<Entry>()
  for person_id, person in people {
    invariant every row: Entry {
      rows.has(row) == any id, done in people {
        not _rest.has(id) and not candidates.has(id) and current_entry(done, roster) == row
      }
    }

    invariant if has_unique_ids(people, roster) { has_no_repeats(rows) }

    if candidates.has(person_id) or not person.is_listed_by(roster) { continue }
    if person.listing(roster) is some(listing) { rows.push(listing.entry) }
  }

  rows + held.map(hold => copy hold.entry)
}

fn without(holds: [Hold], others: [Hold]) -> List<Hold> {
  claim every hold: Hold {
    result.has(hold) == (holds.has(hold) and not others.has(hold))
  }

  claim if have_distinct_ids(holds) { have_distinct_ids(result) }

  unwanted = Set.of(others)
  holds.filter(hold => not unwanted.has(hold))
}

fn ids_of(holds: [Hold]) -> List<Text> {
  claim every id: Text {
    result.has(id) == any hold in holds { hold.entry.id == id }
  }

  holds.map(hold => copy hold.entry.id)
}

// Anyone who isn't in the result is absent.
fn mentions_in(matches: [Match], rows: [Entry]) -> Map<Int, Mention> {
  require matches.size == rows.size
  claim every _, mention in result { mention is not :absent }
  claim every found in matches {
    every person_id: Int {
      if is_about(found, person_id) { result.has(person_id) }
    }
  }

  claim every person_id, mention in result {
    any at, found in matches {
      is_about(found, person_id)
        and mention == if found is :person(_) { :row(rows[at]) } else { :maybe }
    }
  }

  var mentions = Map<Int, Mention>()
  for at, found in matches {
    match found {
      :person(person_id) => mentions[person_id] = :row(rows[at])
      :newcomer => {}
      :held(_, candidates) => for person_id in candidates { mentions[person_id] = :maybe }
    }
  }

  mentions
}

fn next_listing(before: Listing?, mention: Mention, now: Moment) -> Listing? {
  match mention {
    :row(entry) => Listing { entry }
    :maybe => before
    :absent => {
      listing = try before
      Listing { entry: listing.entry, dropped_at: listing.dropped_at else now }
    }
  }
}

fn effect_of(before: Person, after: Person) -> Effect {
  claim result != :created

  if before.is_active() == after.is_active() { return :updated }
  if after.is_active() { :reactivated } else { :deactivated }
}
