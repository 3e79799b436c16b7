// What a plan has to be. These call none of the planning code, so that one slip can't change both.
part of plans

spec fn is_about(found: Match, person_id: Int) -> Bool {
  match found {
    :person(id) => id == person_id
    :newcomer => false
    :held(_, candidates) => candidates.has(person_id)
  }
}

// A row with someone's id is about them, and a row that has been decided isn't held.
spec fn fit_together(task: Task, matches: [Match]) -> Bool {
  are_apart(task, matches)
    and (every at, found in matches {
      every person_id: Int {
        if is_about(found, person_id) { task.people.has(person_id) }
          and if task.names(task.rows[at], person_id) { is_about(found, person_id) }
      }
    })
    and (every at, found in matches {
      if task.is_decided(task.rows[at]) { found is not :held(_, _) }
    })
}

// Rows only share a person if they're held, and don't have that person's id.
spec fn are_apart(task: Task, matches: [Match]) -> Bool {
  claim if result { matches.size == task.rows.size }

  matches.size == task.rows.size and every i in 0..matches.size {
    every j in 0..matches.size {
      every person_id, person in task.people {
        if i != j and is_about(matches[i], person_id) and is_about(matches[j], person_id) {
          matches[i] is :held(_, _) and not has_id(person, task.roster, task.rows[i].id)
        }
      }
    }
  }
}

// ## Emails that are taken

// The email on an active person's profile, if `own` is the one that this list gives them.
spec fn email_with(person: Person, roster: Roster, own: Text?) -> Text? {
  if roster == :personnel {
    own else current_entry(person, :contractor)?.email
  } else {
    current_entry(person, :personnel)?.email else own
  }
}

spec fn email_by(person: Person, roster: Roster, mention: Mention) -> Text? {
  match mention {
    :row(entry) => email_with(person, roster, entry.email)
    :maybe => email_with(person, roster, current_entry(person, roster)?.email)
    :absent => email_with(person, roster, none)
  }
}

// The email that they show now, and so go on showing while their row is held.
spec fn active_email(person: Person) -> Text? {
  current_entry(person, :personnel)?.email else current_entry(person, :contractor)?.email
}

// The row gives its person an email that they wouldn't otherwise show, without a decision.
spec fn takes_email(task: Task, row: Entry, found: Match) -> Bool {
  not task.is_decided(row) and match found {
    :person(person_id) => task.people.get(person_id) is some(person)
      and email_with(person, task.roster, row.email) != active_email(person)
    :newcomer => true
    :held(_, _) => false
  }
}

// The email that someone shows afterward, unless a row that takes an email is applied to them.
spec fn standing_email(task: Task, first: [Match], person_id: Int) -> Text? {
  person = try task.people.get(person_id)
  at = first.find_where(found => is_about(found, person_id))
    else return email_with(person, task.roster, none)
  row = try task.rows.get(at)
  if task.is_decided(row) {
    email_with(person, task.roster, row.email)
  } else {
    active_email(person)
  }
}

spec fn moves(task: Task, first: [Match], matches: [Match], person_id: Int) -> Bool {
  any at, found in first {
    found == :person(person_id)
      and matches.get(at) == found
      and task.rows.get(at) is some(row)
      and takes_email(task, row, found)
  }
}

spec fn is_held_as_taken(first: Match, found: Match) -> Bool {
  :held(doubt, candidates) = found else return false
  doubt == :email_taken
    and if first is :person(person_id) { candidates == [person_id] } else { candidates.is_empty() }
}

// Each email that these rows take is nobody's, or is given up by another of them.
spec fn is_free(task: Task, first: [Match], group: [Entry]) -> Bool {
  every at, row in task.rows {
    every person_id: Int {
      if group.has(row)
          and first.get(at) is some(found)
          and takes_email(task, row, found)
          and standing_email(task, first, person_id) == row.email {
        any giver, other in task.rows {
          group.has(other)
            and first.get(giver) == :person(person_id)
            and takes_email(task, other, :person(person_id))
        }
      }
    }
  }
}

spec fn holds_no_free_row(task: Task, first: [Match], matches: [Match]) -> Bool {
  every group: List<Entry> {
    if is_free(task, first, group) {
      every at, row in task.rows {
        if group.has(row) { matches.get(at) == first.get(at) }
      }
    }
  }
}

// `first` has the matches by id and email. Of those, `matches` holds each that takes an email which
// someone keeps, and no more.
spec fn holds_taken_emails(task: Task, first: [Match], matches: [Match]) -> Bool {
  matches.size == task.rows.size
    and first.size == task.rows.size
    and (every at, row in task.rows {
      matches[at] == first[at]
        or (takes_email(task, row, first[at]) and is_held_as_taken(first[at], matches[at]))
    })
    and (every at, row in task.rows {
      every person_id: Int {
        if takes_email(task, row, first[at])
            and matches[at] == first[at]
            and standing_email(task, first, person_id) == row.email {
          moves(task, first, matches, person_id)
        }
      }
    })
    and holds_no_free_row(task, first, matches)
}

// ## Hidden matches

// Personnel lists this person, and its own values for them don't fit its row.
spec fn is_hidden(task: Task, row: Entry, person_id: Int) -> Bool {
  task.roster == :personnel
    and not task.is_decided(row)
    and task.people.get(person_id) is some(person)
    and current_entry(person, :personnel) is some(shown)
    and shown.id != row.id
    and not matching.vouches_for(person.personnel, row)
}

spec fn holds_hidden_matches(task: Task, plain: [Match], wary: [Match]) -> Bool {
  plain.size == task.rows.size and wary.size == task.rows.size and every at, row in task.rows {
    if plain[at] is :person(person_id) and is_hidden(task, row, person_id) {
      wary[at] is :held(_, candidates) and candidates == [person_id]
    } else {
      wary[at] == plain[at]
    }
  }
}

// These rows could all go to their people, if no hidden match were held.
spec fn could_pass(task: Task, plain: [Match], first: [Match], group: [Entry]) -> Bool {
  every at, row in task.rows {
    every person_id: Int {
      if group.has(row)
          and plain.get(at) is some(found)
          and found is :person(_)
          and takes_email(task, row, found)
          and standing_email(task, first, person_id) == row.email {
        has_giver(task, plain, group, person_id)
      }
    }
  }
}

spec fn has_giver(task: Task, plain: [Match], group: [Entry], person_id: Int) -> Bool {
  any giver, other in task.rows {
    group.has(other)
      and plain.get(giver) == :person(person_id)
      and takes_email(task, other, :person(person_id))
  }
}

spec fn would_pass(task: Task, plain: [Match], first: [Match], row: Entry) -> Bool {
  opaque

  any group: List<Entry> { could_pass(task, plain, first, group) and group.has(row) }
}

// A hidden match that would be held anyway, for taking an email, has that as its doubt.
spec fn has_hidden_doubts(task: Task, plain: [Match], first: [Match]) -> Bool {
  opaque

  every at, row in task.rows {
    if plain.get(at) is some(:person(person_id)) and is_hidden(task, row, person_id) {
      first.get(at) is some(:held(doubt, _))
        and doubt == if would_pass(task, plain, first, row) { :hidden_match } else { :email_taken }
    }
  }
}

// ## Holds that last

spec fn candidates_left(task: Task, matches: [Match], hold: Hold) -> [Int] {
  claim every person_id: Int {
    result.has(person_id)
      == (hold.candidates.has(person_id)
        and task.people.has(person_id)
        and not matches.has(:person(person_id)))
  }

  hold.candidates.filter(id => task.people.has(id) and not matches.has(:person(id)))
}

// The hold's row has been sent again, at `at`, and would make a new person.
spec fn lasts(task: Task, matches: [Match], at: Int, hold: Hold) -> Bool {
  task.rows.get(at) is some(row)
    and row.id == hold.entry.id
    and (row.email == hold.entry.email or respelled(hold.entry.email) == row.email)
    and not task.is_decided(row)
    and matches.get(at) == :newcomer
    and not candidates_left(task, matches, hold).is_empty()
}

spec fn keeps_holds(task: Task, held: [Hold], matches: [Match], kept: [Match]) -> Bool {
  opaque

  matches.size == task.rows.size and kept.size == task.rows.size and every at in 0..kept.size {
    (kept[at] == matches[at] or any hold in held { lasts(task, matches, at, hold) })
      and every hold in held {
        if lasts(task, matches, at, hold) {
          kept[at] is :held(doubt, candidates)
            and doubt == hold.doubt
            and candidates == candidates_left(task, matches, hold)
        }
      }
  }
}

// ## A whole plan

spec fn are_right_matches(task: Task, first: [Match]) -> Bool {
  first.size == task.rows.size
    and every at, row in task.rows { task.is_right_match(row, first[at]) }
}

// How a plan came about. Each list of matches holds more rows than the one before.
data Trace {
  held: List<Hold>,      // the holds from before
  plain: List<Match>,    // by id and email
  wary: List<Match>,     // with hidden matches held
  first: List<Match>,    // with the holds that last
  matches: List<Match>,  // with taken emails held
}

spec fn are_settled(task: Task, trace: Trace) -> Bool {
  are_right_matches(task, trace.plain)
    and holds_doubtful_rows(task, trace)
    and holds_taken_emails(task, trace.first, trace.matches)
}

spec fn holds_doubtful_rows(task: Task, trace: Trace) -> Bool {
  opaque

  holds_hidden_matches(task, trace.plain, trace.wary)
    and keeps_holds(task, trace.held, trace.wary, trace.first)
    and has_hidden_doubts(task, trace.plain, trace.first)
}

spec fn has_newcomers(task: Task, matches: [Match], planned: Plan) -> Bool {
  are_distinct(planned.newcomers) and every entry: Entry {
    planned.newcomers.has(entry)
      == any at, row in task.rows { row == entry and matches.get(at) == :newcomer }
  }
}

spec fn is_hold_for(row: Entry, found: Match, hold: Hold) -> Bool {
  found is :held(doubt, candidates)
    and hold.entry == row
    and hold.doubt == doubt
    and hold.candidates == candidates
}

spec fn is_waiting(task: Task, matches: [Match], hold: Hold) -> Bool {
  any at, row in task.rows {
    matches.get(at) is some(found) and is_hold_for(row, found, hold)
  }
}

spec fn have_distinct_ids(holds: [Hold]) -> Bool {
  every i in 0..holds.size {
    every j in 0..holds.size {
      if i != j { holds[i].entry.id != holds[j].entry.id }
    }
  }
}

// A hold that's just as it was stays open.
spec fn has_holds(task: Task, matches: [Match], held: [Hold], planned: Plan) -> Bool {
  have_distinct_ids(planned.opened_holds)
    and (every hold: Hold {
      planned.opened_holds.has(hold) == (is_waiting(task, matches, hold) and not held.has(hold))
    })
    and every id: Text {
      planned.closed_holds.has(id)
        == any hold in held { hold.entry.id == id and not is_waiting(task, matches, hold) }
    }
}

// What the list says of someone afterward.
spec fn listing_after(task: Task, matches: [Match], now: Moment, person_id: Int) -> Listing? {
  before = listing_in(try task.people.get(person_id), task.roster)
  at = matches.find_where(found => is_about(found, person_id)) else {
    left_out = try before
    return Listing { entry: left_out.entry, dropped_at: left_out.dropped_at else now }
  }

  row = try task.rows.get(at)
  if matches[at] is :person(_) { Listing { entry: row } } else { before }
}

spec fn is_right_change(task: Task, matches: [Match], now: Moment, change: Change) -> Bool {
  task.people.get(change.person_id) is some(person)
    and listing_after(task, matches, now, change.person_id) == change.listing
    and listing_in(person, task.roster) != change.listing
}

// It doesn't drop someone that a row is about, and it only gives them a new id by their own row.
spec fn is_backed(
  people: People,
  roster: Roster,
  rows: [Entry],
  matches: [Match],
  change: Change,
) -> Bool {
  (every found in matches {
    if is_about(found, change.person_id) { change.listing.dropped_at is none }
  })
    and ((people.get(change.person_id) is some(person)
        and has_id(person, roster, change.listing.entry.id))
      or any at, found in matches {
        found == :person(change.person_id) and rows.get(at) == change.listing.entry
      })
}

spec fn has_changes(task: Task, matches: [Match], now: Moment, changes: [Change]) -> Bool {
  (every change in changes { is_right_change(task, matches, now, change) })
    and (every i in 0..changes.size {
      every j in 0..changes.size {
        if i != j { changes[i].person_id != changes[j].person_id }
      }
    })
    and every person_id, person in task.people {
      listing_in(person, task.roster) == listing_after(task, matches, now, person_id)
        or any change in changes { change.person_id == person_id }
    }
}

spec fn is_planned_by(task: Task, now: Moment, planned: Plan, trace: Trace) -> Bool {
  opaque

  are_settled(task, trace)
    and has_newcomers(task, trace.matches, planned)
    and has_holds(task, trace.matches, trace.held, planned)
    and has_changes(task, trace.matches, now, planned.changes)
}

// It follows from matching each row by id and email, and then holding those that are doubtful.
spec fn is_right_plan(task: Task, held: [Hold], now: Moment, planned: Plan) -> Bool {
  any trace: Trace {
    is_planned_by(task, now, planned, trace) and trace.held == held
  }
}

// ## The last snapshot

spec fn is_in_last_snapshot(people: People, roster: Roster, held: [Hold], row: Entry) -> Bool {
  (any hold in held { hold.entry == row }) or any person_id, person in people {
    current_entry(person, roster) == row
      and every hold in held { not hold.candidates.has(person_id) }
  }
}

// No held row has also been applied.
spec fn are_held_apart(people: People, roster: Roster, held: [Hold]) -> Bool {
  every hold in held {
    every _, person in people { current_entry(person, roster) != hold.entry }
  }
}

spec fn have_no_repeats(rows: [Entry]) -> Bool {
  every i in 0..rows.size {
    every j in 0..rows.size {
      if i != j { rows[i] != rows[j] }
    }
  }
}
