// Whom a plan can depend on, and why one that's made from just those people is right for everyone.
// That directory.concerned reads them all is only tested.
part of plans

spec fn is_concerned(task: Task, held: [Hold], person_id: Int, person: Person) -> Bool {
  current_entry(person, task.roster) is not none
    or task.decision?.person_id == person_id
    or (any hold in held { hold.candidates.has(person_id) })
    or any row in task.rows {
      has_id(person, task.roster, row.id)
        or (has_email(person, row.email) and task.is_unknown(row))
        or (active_email(person) == row.email and not is_unchanged(task, row))
    }
}

spec fn is_unchanged(task: Task, row: Entry) -> Bool {
  any _, person in task.people { current_entry(person, task.roster) == row }
}

// `known` has this list's whole listing for the person, and an outline of the other list's.
spec fn is_known_as(person: Person, known: Person, roster: Roster) -> Bool {
  (whole, outline) = (listing_in(person, other_list(roster)), listing_in(known, other_list(roster)))
  listing_in(known, roster) == listing_in(person, roster)
    and outline?.entry.name == whole?.entry.name
    and outline?.entry.email == whole?.entry.email
    and outline?.dropped_at == whole?.dropped_at
}

// `seen` has some of the directory's people, including all whom the task concerns.
spec fn covers(seen: Stored, task: Task) -> Bool {
  (every person_id, known in seen.people {
    task.people.get(person_id) is some(person) and is_known_as(person, known, task.roster)
  })
    and every person_id, person in task.people {
      seen.people.has(person_id) or not is_concerned(task, seen.held, person_id, person)
    }
}

spec fn narrowed(task: Task, seen: Stored) -> Task { Task { ..task, people: seen.people } }

// A decision is refused, or not, as it would be if everyone had been read.
pub proof fn the_same_decisions_are_allowed(task: Task, seen: Stored) {
  require covers(seen, task), any row in task.rows { task.is_decided(row) }
  claim narrowed(task, seen).is_decision_allowed() == task.is_decision_allowed()
}

proof fn narrowed_task_is_valid(task: Task, seen: Stored) {
  require task.is_valid(), covers(seen, task)
  claim narrowed(task, seen).is_valid()
}

proof fn match_is_right_for_everyone(task: Task, seen: Stored, row: Entry, found: Match) {
  require covers(seen, task), task.rows.has(row), narrowed(task, seen).is_right_match(row, found)
  claim task.is_right_match(row, found)

  spec narrow = narrowed(task, seen)

  // Everyone whom a row names or points to has been read.
  prove every id: Int { narrow.is_named(id) == task.is_named(id) }
  prove every other in task.rows {
    every id: Int { narrow.points_to(other, id) == task.points_to(other, id) }
  }
}

// The same rows take an email, and the same people stand in their way.
spec fn take_alike(task: Task, narrow: Task, matches: [Match], holds_kept: [Match]) -> Bool {
  narrow.rows == task.rows and matches.size == task.rows.size and every at, row in task.rows {
    takes_email(narrow, row, matches[at]) == takes_email(task, row, matches[at]) and every id: Int {
      if takes_email(task, row, matches[at]) {
        (standing_email(narrow, holds_kept, id) == row.email)
          == (standing_email(task, holds_kept, id) == row.email)
      }
    }
  }
}

proof fn emails_are_taken_alike(task: Task, seen: Stored, matches: [Match], holds_kept: [Match]) {
  require covers(seen, task),
    fit_together(narrowed(task, seen), matches),
    fit_together(narrowed(task, seen), holds_kept)
  claim take_alike(task, narrowed(task, seen), matches, holds_kept)

  spec narrow = narrowed(task, seen)
  prove every at, row in task.rows {
    takes_email(narrow, row, matches[at]) == takes_email(task, row, matches[at])
  }

  prove every at, row in task.rows {
    every id, person in task.people {
      if current_entry(person, task.roster) == row { not takes_email(task, row, matches[at]) }
    }
  } by {
    prove task.is_decided(row) or (narrow.names(row, id) and is_about(matches[at], id))
  }

  prove every id, _ in seen.people {
    standing_email(narrow, holds_kept, id) == standing_email(task, holds_kept, id)
  }

  prove every id, person in task.people {
    if not seen.people.has(id) { standing_email(task, holds_kept, id) == active_email(person) }
  }
}

proof fn same_emails_are_taken(task: Task, narrow: Task, holds_kept: [Match], taken_held: [Match]) {
  require take_alike(task, narrow, holds_kept, holds_kept),
    holds_taken_emails(narrow, holds_kept, taken_held)
  claim holds_taken_emails(task, holds_kept, taken_held)

  prove every id: Int {
    moves(narrow, holds_kept, taken_held, id) == moves(task, holds_kept, taken_held, id)
  }

  prove every group: List<Entry> {
    if is_free(task, holds_kept, group) { is_free(narrow, holds_kept, group) }
  }
}

proof fn same_groups_pass(task: Task, narrow: Task, matched: [Match], holds_kept: [Match]) {
  require take_alike(task, narrow, matched, holds_kept)
  claim every row: Entry {
    would_pass(narrow, matched, holds_kept, row) == would_pass(task, matched, holds_kept, row)
  }

  prove every group: List<Entry> {
    could_pass(narrow, matched, holds_kept, group) == could_pass(task, matched, holds_kept, group)
  }
}

proof fn same_holds_last(task: Task, seen: Stored, matches: [Match], kept: [Match]) {
  require covers(seen, task), keeps_holds(narrowed(task, seen), seen.held, matches, kept)
  claim keeps_holds(task, seen.held, matches, kept)

  prove every hold in seen.held {
    candidates_left(narrowed(task, seen), matches, hold) == candidates_left(task, matches, hold)
  } by {
    filter_same(
      hold.candidates,
      id => seen.people.has(id) and not matches.has(:person(id)),
      id => task.people.has(id) and not matches.has(:person(id)),
    )
  }
}

proof fn trace_is_right_for_everyone(task: Task, seen: Stored, trace: Trace) {
  require task.is_valid(),
    covers(seen, task),
    trace.held == seen.held,
    are_settled(narrowed(task, seen), trace)
  claim are_settled(task, trace)

  spec narrow = narrowed(task, seen)
  narrowed_task_is_valid(task, seen)
  prove every at, row in task.rows { task.is_right_match(row, trace.matched[at]) } by {
    match_is_right_for_everyone(task, seen, row, trace.matched[at])
  }

  right_matches_fit(narrow, trace.matched)
  doubtful_matches_fit(narrow, trace)
  prove holds_taken_emails(task, trace.holds_kept, trace.taken_held) by {
    emails_are_taken_alike(task, seen, trace.holds_kept, trace.holds_kept)
    same_emails_are_taken(task, narrow, trace.holds_kept, trace.taken_held)
  }

  prove every row: Entry {
    every id: Int { is_hidden(narrow, row, id) == is_hidden(task, row, id) }
  }

  prove has_hidden_doubts(task, trace.matched, trace.holds_kept) by {
    emails_are_taken_alike(task, seen, trace.matched, trace.holds_kept)
    same_groups_pass(task, narrow, trace.matched, trace.holds_kept)
  }

  same_holds_last(task, seen, trace.hidden_held, trace.holds_kept)
}

proof fn changes_are_right_for_everyone(
  task: Task,
  seen: Stored,
  matches: [Match],
  now: Moment,
  changes: [Change],
) {
  require covers(seen, task),
    fit_together(narrowed(task, seen), matches),
    has_changes(narrowed(task, seen), matches, now, changes)
  claim has_changes(task, matches, now, changes)

  prove every id, person in task.people {
    listing_after(task, matches, now, id)
      == if seen.people.has(id) {
        listing_after(narrowed(task, seen), matches, now, id)
      } else {
        listing_in(person, task.roster)
      }
  }
}

proof fn plan_is_right_for_everyone(
  task: Task,
  seen: Stored,
  now: Moment,
  planned: Plan,
  trace: Trace,
) {
  require task.is_valid(), covers(seen, task), trace.held == seen.held
  require is_planned_by(narrowed(task, seen), now, planned, trace)
  claim is_planned_by(task, now, planned, trace)

  held_matches_fit(narrowed(task, seen), trace)
  trace_is_right_for_everyone(task, seen, trace)
  changes_are_right_for_everyone(task, seen, trace.taken_held, now, planned.changes)
}

proof fn planning_is_right(task: Task, seen: Stored, now: Moment, planned: Plan) {
  require task.is_valid(), covers(seen, task)
  require is_right_plan(narrowed(task, seen), seen.held, now, planned)
  claim is_right_plan(task, seen.held, now, planned)

  prove every trace: Trace {
    if is_planned_by(narrowed(task, seen), now, planned, trace) and trace.held == seen.held {
      is_planned_by(task, now, planned, trace)
    }
  } by {
    plan_is_right_for_everyone(task, seen, now, planned, trace)
  }
}
