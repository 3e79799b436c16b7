// Steps toward the claims on `plan`.
part of plans

proof fn right_matches_fit(task: Task, first: [Match]) {
  require task.is_valid(), are_right_matches(task, first)
  claim fit_together(task, first)
}

proof fn held_matches_fit(task: Task, first: [Match], matches: [Match]) {
  require task.is_valid(), are_settled(task, first, matches)
  claim fit_together(task, matches)

  right_matches_fit(task, first)
  prove every at, found in matches {
    every person_id: Int { is_about(found, person_id) == is_about(first[at], person_id) }
  }
}

// ## What a saved plan leaves

// The matches that a plan was made from, before and after taken emails were held.
data Trace { first: List<Match>, matches: List<Match> }

spec fn is_outcome(task: Task, now: Moment, trace: Trace, after: Stored) -> Bool {
  opaque

  task.is_valid()
    and are_settled(task, trace.first, trace.matches)
    and fit_together(task, trace.first)
    and fit_together(task, trace.matches)
    and (every person_id, person in task.people {
      after.people.get(person_id) is some(later)
        and listing_in(later, other_list(task.roster))
          == listing_in(person, other_list(task.roster))
        and listing_in(later, task.roster) == listing_after(task, trace.matches, now, person_id)
    })
    and (every at, row in task.rows {
      if trace.matches[at] is :newcomer {
        any person_id, person in after.people {
          not task.people.has(person_id) and current_entry(person, task.roster) == row
        }
      }
    })
    and (every person_id, person in after.people {
      if not task.people.has(person_id) {
        listing_in(person, other_list(task.roster)) is none
          and (any at, row in task.rows {
            trace.matches[at] is :newcomer and current_entry(person, task.roster) == row
          })
          and every other_id, other in after.people {
            if not task.people.has(other_id)
                and current_entry(other, task.roster) == current_entry(person, task.roster) {
              other_id == person_id
            }
          }
      }
    })
    and are_held_once(after.held)
    and every hold: Hold {
      after.held.has(hold) == is_waiting(task, trace.matches, hold)
    }
}

proof fn saving_gives_outcome(
  task: Task,
  held: [Hold],
  now: Moment,
  planned: Plan,
  trace: Trace,
  after: Stored,
) {
  require task.is_valid(), have_distinct_ids(held)
  require is_planned_by(task, held, now, planned, trace.first, trace.matches)
  require is_saved(task.people, task.roster, held, planned, after)
  claim is_outcome(task, now, trace, after)
  claim any found: Trace { is_outcome(task, now, found, after) }

  right_matches_fit(task, trace.first)
  held_matches_fit(task, trace.first, trace.matches)
}

proof fn has_a_trace(task: Task, held: List<Hold>, now: Moment, after: Stored) {
  require leads_to(task, held, now, after)
  claim any trace: Trace { is_outcome(task, now, trace, after) }

  spec planned = plan(task.people, task.roster, held, task.rows, now, task.decision)
  prove is_right_plan(task, held, now, planned)
  prove every first: List<Match> {
    every matches: List<Match> {
      if is_planned_by(task, held, now, planned, first, matches) {
        any trace: Trace { is_outcome(task, now, trace, after) }
      }
    }
  } by {
    saving_gives_outcome(task, held, now, planned, Trace { first, matches }, after)
  }
}

// What has become of the person that a row is about, or of one that no row is about.
spec fn follows_matches(task: Task, matches: [Match], after: Stored) -> Bool {
  every person_id, person in task.people {
    after.people.get(person_id) is some(later)
      and (every at, row in task.rows {
        if matches.get(at) is some(found) and is_about(found, person_id) {
          if found is :person(_) {
            listing_in(later, task.roster) == Listing { entry: row }
          } else if listing_in(person, task.roster) is some(listing)
              and listing.entry.id == row.id {
            listing_in(later, task.roster) == Listing { entry: listing.entry }
          } else {
            listing_in(later, task.roster) == listing_in(person, task.roster)
          }
        }
      })
      and ((any found in matches { is_about(found, person_id) })
        or (current_entry(later, task.roster) is none
          and listing_in(later, task.roster)?.entry == listing_in(person, task.roster)?.entry))
  }
}

proof fn people_follow_matches(task: Task, now: Moment, trace: Trace, after: Stored) {
  require is_outcome(task, now, trace, after)
  claim follows_matches(task, trace.matches, after)
}

// Whoever has a row's id afterward had it before, or was given that row.
proof fn id_comes_from_row(
  task: Task,
  now: Moment,
  trace: Trace,
  after: Stored,
  at: Int,
  person_id: Int,
) {
  require is_outcome(task, now, trace, after), 0 <= at < task.rows.size
  require after.people.get(person_id) is some(later)
    and has_id(later, task.roster, task.rows[at].id)
  claim if task.people.get(person_id) is some(person) {
    trace.matches[at] == :person(person_id)
      or (has_id(person, task.roster, task.rows[at].id)
        and task.names(task.rows[at], person_id)
        and trace.first[at] == :person(person_id))
  } else {
    trace.matches[at] is :newcomer
  }

  people_follow_matches(task, now, trace, after)
}

proof fn row_is_applied(task: Task, now: Moment, trace: Trace, after: Stored, at: Int) {
  require is_outcome(task, now, trace, after), 0 <= at < task.rows.size
  claim if trace.matches[at] is :person(person_id) {
    after.people.get(person_id) is some(later)
      and current_entry(later, task.roster) == task.rows[at]
  }

  claim if trace.matches[at] is not :held(_, _) { is_applied(after, task.roster, task.rows[at]) }

  people_follow_matches(task, now, trace, after)
  if trace.matches[at] is :person(person_id) {
    prove is_about(trace.matches[at], person_id) and task.people.has(person_id)
    prove after.people.get(person_id) is some(later)
      and current_entry(later, task.roster) == task.rows[at]
  }
}

proof fn rows_are_kept(task: Task, now: Moment, trace: Trace, after: Stored) {
  require is_outcome(task, now, trace, after)
  claim keeps_each_row(task, after)

  people_follow_matches(task, now, trace, after)
  prove every at, row in task.rows {
    (trace.matches[at] is :held(_, _)) == any hold in after.held { hold.entry == row }
  } by {
    if trace.matches[at] is :held(doubt, candidates) {
      prove is_waiting(task, trace.matches, Hold { entry: row, doubt, candidates })
    }
  }

  prove every at, row in task.rows {
    if trace.matches[at] is not :held(_, _) { is_applied(after, task.roster, row) }
  } by {
    row_is_applied(task, now, trace, after, at)
  }

  prove every at, row in task.rows {
    every person_id, person in after.people {
      if current_entry(person, task.roster) == row { trace.matches[at] is not :held(_, _) }
    }
  } by {
    id_comes_from_row(task, now, trace, after, at, person_id)
  }

  prove every at, row in task.rows {
    if trace.matches[at] is :held(doubt, candidates) {
      after.held.has(Hold { entry: row, doubt, candidates })
    }
  }
}

proof fn outcome_has_unique_ids(task: Task, now: Moment, trace: Trace, after: Stored) {
  require is_outcome(task, now, trace, after)
  claim has_unique_ids(after.people, task.roster)
  claim have_distinct_ids(after.held)

  people_follow_matches(task, now, trace, after)
  prove every at, row in task.rows {
    every person_id, later in after.people {
      if has_id(later, task.roster, row.id) {
        if task.people.has(person_id) {
          trace.first[at] == :person(person_id)
        } else {
          trace.first[at] is :newcomer and current_entry(later, task.roster) == row
        }
      }
    }
  } by {
    id_comes_from_row(task, now, trace, after, at, person_id)
  }

  prove every person_id, later in after.people {
    if listing_in(later, task.roster) is some(listing) {
      task.rows.has(listing.entry)
        or (task.people.get(person_id) is some(person)
          and has_id(person, task.roster, listing.entry.id))
    }
  }
}
