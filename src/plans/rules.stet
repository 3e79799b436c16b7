// What a plan has to be. These call none of the planning code, so that one slip can't change both.
part of plans

spec fn is_about(found: Match, person_id: Int) -> Bool {
  match found {
    :person(id) => id == person_id
    :newcomer => false
    :held(_, candidates) => candidates.has(person_id)
  }
}

// A row with someone's id is about them, and a row that has been decided isn't held.
spec fn fit_together(task: Task, matches: [Match]) -> Bool {
  are_apart(task, matches)
    and (every at, found in matches {
      every person_id: Int {
        if is_about(found, person_id) { task.people.has(person_id) }
          and if task.names(task.rows[at], person_id) { is_about(found, person_id) }
      }
    })
    and (every at, found in matches {
      if task.is_decided(task.rows[at]) { found is not :held(_, _) }
    })
}

// Rows only share a person if they're held, and don't have that person's id.
spec fn are_apart(task: Task, matches: [Match]) -> Bool {
  claim if result { matches.size == task.rows.size }

  matches.size == task.rows.size and every i in 0..matches.size {
    every j in 0..matches.size {
      every person_id, person in task.people {
        if i != j and is_about(matches[i], person_id) and is_about(matches[j], person_id) {
          matches[i] is :held(_, _) and not has_id(person, task.roster, task.rows[i].id)
        }
      }
    }
  }
}

// ## Emails that are taken

// The email on an active person's profile, if `own` is the one that this list gives them.
spec fn email_with(person: Person, roster: Roster, own: Text?) -> Text? {
  if roster == :personnel {
    own else current_entry(person, :contractor)?.email
  } else {
    current_entry(person, :personnel)?.email else own
  }
}

spec fn email_by(person: Person, roster: Roster, mention: Mention) -> Text? {
  match mention {
    :row(entry) => email_with(person, roster, entry.email)
    :maybe => email_with(person, roster, current_entry(person, roster)?.email)
    :absent => email_with(person, roster, none)
  }
}

// The email that they show now, and so go on showing while their row is held.
spec fn active_email(person: Person) -> Text? {
  current_entry(person, :personnel)?.email else current_entry(person, :contractor)?.email
}

// The row gives its person an email that they wouldn't otherwise show, without a decision.
spec fn takes_email(task: Task, row: Entry, found: Match) -> Bool {
  not task.is_decided(row) and match found {
    :person(person_id) => task.people.get(person_id) is some(person)
      and email_with(person, task.roster, row.email) != active_email(person)
    :newcomer => true
    :held(_, _) => false
  }
}

// The email that someone shows afterward, unless a row that takes an email is applied to them.
spec fn standing_email(task: Task, holds_kept: [Match], person_id: Int) -> Text? {
  person = try task.people.get(person_id)
  at = holds_kept.find_where(found => is_about(found, person_id))
    else return email_with(person, task.roster, none)
  row = try task.rows.get(at)
  if task.is_decided(row) {
    email_with(person, task.roster, row.email)
  } else {
    active_email(person)
  }
}

spec fn moves(task: Task, holds_kept: [Match], taken_held: [Match], person_id: Int) -> Bool {
  any at, found in holds_kept {
    found == :person(person_id)
      and taken_held.get(at) == found
      and task.rows.get(at) is some(row)
      and takes_email(task, row, found)
  }
}

spec fn is_held_as_taken(earlier: Match, found: Match) -> Bool {
  :held(doubt, candidates) = found else return false
  doubt == :email_taken
    and if earlier is :person(person_id) {
      candidates == [person_id]
    } else {
      candidates.is_empty()
    }
}

// Each email that these rows take is nobody's, or is given up by another of them.
spec fn is_free(task: Task, holds_kept: [Match], group: [Entry]) -> Bool {
  every at, row in task.rows {
    every person_id: Int {
      if group.has(row)
          and holds_kept.get(at) is some(found)
          and takes_email(task, row, found)
          and standing_email(task, holds_kept, person_id) == row.email {
        any giver, other in task.rows {
          group.has(other)
            and holds_kept.get(giver) == :person(person_id)
            and takes_email(task, other, :person(person_id))
        }
      }
    }
  }
}

spec fn holds_no_free_row(task: Task, holds_kept: [Match], taken_held: [Match]) -> Bool {
  every group: List<Entry> {
    if is_free(task, holds_kept, group) {
      every at, row in task.rows {
        if group.has(row) { taken_held.get(at) == holds_kept.get(at) }
      }
    }
  }
}

// The last stage holds each row of `holds_kept` that takes an email which someone keeps, and no
// other.
spec fn holds_taken_emails(task: Task, holds_kept: [Match], taken_held: [Match]) -> Bool {
  taken_held.size == task.rows.size
    and holds_kept.size == task.rows.size
    and (every at, row in task.rows {
      taken_held[at] == holds_kept[at]
        or (takes_email(task, row, holds_kept[at])
          and is_held_as_taken(holds_kept[at], taken_held[at]))
    })
    and (every at, row in task.rows {
      every person_id: Int {
        if takes_email(task, row, holds_kept[at])
            and taken_held[at] == holds_kept[at]
            and standing_email(task, holds_kept, person_id) == row.email {
          moves(task, holds_kept, taken_held, person_id)
        }
      }
    })
    and holds_no_free_row(task, holds_kept, taken_held)
}

// ## Hidden matches

// Personnel lists this person, and its own values for them don't fit its row.
spec fn is_hidden(task: Task, row: Entry, person_id: Int) -> Bool {
  task.roster == :personnel
    and not task.is_decided(row)
    and task.people.get(person_id) is some(person)
    and current_entry(person, :personnel) is some(shown)
    and shown.id != row.id
    and not matching.vouches_for(person.personnel, row)
}

spec fn holds_hidden_matches(task: Task, matched: [Match], hidden_held: [Match]) -> Bool {
  matched.size == task.rows.size
    and hidden_held.size == task.rows.size
    and every at, row in task.rows {
      if matched[at] is :person(person_id) and is_hidden(task, row, person_id) {
        hidden_held[at] is :held(_, candidates) and candidates == [person_id]
      } else {
        hidden_held[at] == matched[at]
      }
    }
}

// These rows could all go to their people, if no hidden match were held.
spec fn could_pass(task: Task, matched: [Match], holds_kept: [Match], group: [Entry]) -> Bool {
  every at, row in task.rows {
    every person_id: Int {
      if group.has(row)
          and matched.get(at) is some(found)
          and found is :person(_)
          and takes_email(task, row, found)
          and standing_email(task, holds_kept, person_id) == row.email {
        has_giver(task, matched, group, person_id)
      }
    }
  }
}

spec fn has_giver(task: Task, matched: [Match], group: [Entry], person_id: Int) -> Bool {
  any giver, other in task.rows {
    group.has(other)
      and matched.get(giver) == :person(person_id)
      and takes_email(task, other, :person(person_id))
  }
}

spec fn would_pass(task: Task, matched: [Match], holds_kept: [Match], row: Entry) -> Bool {
  opaque

  any group: List<Entry> {
    could_pass(task, matched, holds_kept, group) and group.has(row)
  }
}

// A hidden match that would be held anyway, for taking an email, has that as its doubt.
spec fn has_hidden_doubts(task: Task, matched: [Match], holds_kept: [Match]) -> Bool {
  opaque

  every at, row in task.rows {
    if matched.get(at) is some(:person(person_id)) and is_hidden(task, row, person_id) {
      holds_kept.get(at) is some(:held(doubt, _))
        and doubt
          == if would_pass(task, matched, holds_kept, row) { :hidden_match } else { :email_taken }
    }
  }
}

// ## Holds that last

spec fn candidates_left(task: Task, matches: [Match], hold: Hold) -> [Int] {
  claim every person_id: Int {
    result.has(person_id)
      == (hold.candidates.has(person_id)
        and task.people.has(person_id)
        and not matches.has(:person(person_id)))
  }

  hold.candidates.filter(id => task.people.has(id) and not matches.has(:person(id)))
}

// The hold's row has been sent again, at `at`, and would make a new person.
spec fn lasts(task: Task, matches: [Match], at: Int, hold: Hold) -> Bool {
  task.rows.get(at) is some(row)
    and row.id == hold.entry.id
    and (row.email == hold.entry.email or respelled(hold.entry.email) == row.email)
    and not task.is_decided(row)
    and matches.get(at) == :newcomer
    and not candidates_left(task, matches, hold).is_empty()
}

spec fn keeps_holds(task: Task, held: [Hold], matches: [Match], kept: [Match]) -> Bool {
  opaque

  matches.size == task.rows.size and kept.size == task.rows.size and every at in 0..kept.size {
    (kept[at] == matches[at] or any hold in held { lasts(task, matches, at, hold) })
      and every hold in held {
        if lasts(task, matches, at, hold) {
          kept[at] is :held(doubt, candidates)
            and doubt == hold.doubt
            and candidates == candidates_left(task, matches, hold)
        }
      }
  }
}

// ## A whole plan

spec fn are_right_matches(task: Task, matched: [Match]) -> Bool {
  matched.size == task.rows.size
    and every at, row in task.rows { task.is_right_match(row, matched[at]) }
}

// How a plan came about: each row's match after each of the stages in plans/stages.stet.
data Trace {
  held: List<Hold>,          // the holds from before
  matched: List<Match>,      // 1. by id and email
  hidden_held: List<Match>,  // 2. with hidden matches held
  holds_kept: List<Match>,   // 3. with the holds that last
  taken_held: List<Match>,   // 4. with taken emails held
}

spec fn are_settled(task: Task, trace: Trace) -> Bool {
  are_right_matches(task, trace.matched)
    and holds_doubtful_rows(task, trace)
    and holds_taken_emails(task, trace.holds_kept, trace.taken_held)
}

spec fn holds_doubtful_rows(task: Task, trace: Trace) -> Bool {
  opaque

  holds_hidden_matches(task, trace.matched, trace.hidden_held)
    and keeps_holds(task, trace.held, trace.hidden_held, trace.holds_kept)
    and has_hidden_doubts(task, trace.matched, trace.holds_kept)
}

spec fn has_newcomers(task: Task, matches: [Match], planned: Plan) -> Bool {
  are_distinct(planned.newcomers) and every entry: Entry {
    planned.newcomers.has(entry)
      == any at, row in task.rows { row == entry and matches.get(at) == :newcomer }
  }
}

spec fn is_hold_for(row: Entry, found: Match, hold: Hold) -> Bool {
  found is :held(doubt, candidates)
    and hold.entry == row
    and hold.doubt == doubt
    and hold.candidates == candidates
}

spec fn is_waiting(task: Task, matches: [Match], hold: Hold) -> Bool {
  any at, row in task.rows {
    matches.get(at) is some(found) and is_hold_for(row, found, hold)
  }
}

spec fn have_distinct_ids(holds: [Hold]) -> Bool {
  every i in 0..holds.size {
    every j in 0..holds.size {
      if i != j { holds[i].entry.id != holds[j].entry.id }
    }
  }
}

// A hold that's just as it was stays open.
spec fn has_holds(task: Task, matches: [Match], held: [Hold], planned: Plan) -> Bool {
  have_distinct_ids(planned.opened_holds)
    and (every hold: Hold {
      planned.opened_holds.has(hold) == (is_waiting(task, matches, hold) and not held.has(hold))
    })
    and every id: Text {
      planned.closed_holds.has(id)
        == any hold in held { hold.entry.id == id and not is_waiting(task, matches, hold) }
    }
}

// What the list says of someone afterward.
spec fn listing_after(task: Task, matches: [Match], now: Moment, person_id: Int) -> Listing? {
  before = listing_in(try task.people.get(person_id), task.roster)
  at = matches.find_where(found => is_about(found, person_id)) else {
    left_out = try before
    return Listing { entry: left_out.entry, dropped_at: left_out.dropped_at else now }
  }

  row = try task.rows.get(at)
  if matches[at] is :person(_) { Listing { entry: row } } else { before }
}

spec fn is_right_change(task: Task, matches: [Match], now: Moment, change: Change) -> Bool {
  task.people.get(change.person_id) is some(person)
    and listing_after(task, matches, now, change.person_id) == change.listing
    and listing_in(person, task.roster) != change.listing
}

// It doesn't drop someone that a row is about, and it only gives them a new id by their own row.
spec fn is_backed(
  people: People,
  roster: Roster,
  rows: [Entry],
  matches: [Match],
  change: Change,
) -> Bool {
  (every found in matches {
    if is_about(found, change.person_id) { change.listing.dropped_at is none }
  })
    and ((people.get(change.person_id) is some(person)
        and has_id(person, roster, change.listing.entry.id))
      or any at, found in matches {
        found == :person(change.person_id) and rows.get(at) == change.listing.entry
      })
}

spec fn has_changes(task: Task, matches: [Match], now: Moment, changes: [Change]) -> Bool {
  (every change in changes { is_right_change(task, matches, now, change) })
    and (every i in 0..changes.size {
      every j in 0..changes.size {
        if i != j { changes[i].person_id != changes[j].person_id }
      }
    })
    and every person_id, person in task.people {
      listing_in(person, task.roster) == listing_after(task, matches, now, person_id)
        or any change in changes { change.person_id == person_id }
    }
}

spec fn is_planned_by(task: Task, now: Moment, planned: Plan, trace: Trace) -> Bool {
  opaque

  are_settled(task, trace)
    and has_newcomers(task, trace.taken_held, planned)
    and has_holds(task, trace.taken_held, trace.held, planned)
    and has_changes(task, trace.taken_held, now, planned.changes)
}

// It follows from matching each row by id and email, and then holding those that are doubtful.
spec fn is_right_plan(task: Task, held: [Hold], now: Moment, planned: Plan) -> Bool {
  any trace: Trace {
    is_planned_by(task, now, planned, trace) and trace.held == held
  }
}

// ## The last snapshot

spec fn is_in_last_snapshot(people: People, roster: Roster, held: [Hold], row: Entry) -> Bool {
  (any hold in held { hold.entry == row }) or any person_id, person in people {
    current_entry(person, roster) == row
      and every hold in held { not hold.candidates.has(person_id) }
  }
}

// No held row has also been applied.
spec fn are_held_apart(people: People, roster: Roster, held: [Hold]) -> Bool {
  every hold in held {
    every _, person in people { current_entry(person, roster) != hold.entry }
  }
}
