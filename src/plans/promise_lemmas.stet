// Steps toward the promises in plans/promises.stet. Those about a repeat are in plans/repeats.stet.
part of plans

// ## What a saved plan leaves

spec fn is_outcome(task: Task, now: Moment, trace: Trace, after: Stored) -> Bool {
  opaque

  task.is_valid()
    and are_settled(task, trace)
    and only_holds_more(task, trace.matched, trace.holds_kept)
    and fit_together(task, trace.holds_kept)
    and fit_together(task, trace.taken_held)
    and (every person_id, person in task.people {
      after.people.get(person_id) is some(later)
        and listing_in(later, other_list(task.roster))
          == listing_in(person, other_list(task.roster))
        and listing_in(later, task.roster) == listing_after(task, trace.taken_held, now, person_id)
    })
    and (every at, row in task.rows {
      if trace.taken_held[at] is :newcomer {
        any person_id, person in after.people {
          not task.people.has(person_id) and current_entry(person, task.roster) == row
        }
      }
    })
    and (every person_id, person in after.people {
      if not task.people.has(person_id) {
        listing_in(person, other_list(task.roster)) is none
          and (any at, row in task.rows {
            trace.taken_held[at] is :newcomer and current_entry(person, task.roster) == row
          })
          and every other_id, other in after.people {
            if not task.people.has(other_id)
                and current_entry(other, task.roster) == current_entry(person, task.roster) {
              other_id == person_id
            }
          }
      }
    })
    and has_no_repeats(after.held)
    and every hold: Hold {
      after.held.has(hold) == is_waiting(task, trace.taken_held, hold)
    }
}

proof fn saving_gives_outcome(
  task: Task,
  held: [Hold],
  now: Moment,
  planned: Plan,
  trace: Trace,
  after: Stored,
) {
  require task.is_valid(), have_distinct_ids(held)
  require is_planned_by(task, now, planned, trace), trace.held == held
  require is_saved(task.people, task.roster, held, planned, after)
  claim is_outcome(task, now, trace, after)

  doubtful_matches_fit(task, trace)
  held_matches_fit(task, trace)
}

proof fn has_a_trace(task: Task, seen: Stored, now: Moment, after: Stored) {
  require leads_to(task, seen, now, after)
  claim any trace: Trace {
    is_outcome(task, now, trace, after) and trace.held == seen.held
  }

  spec planned = plan(seen.people, task.roster, seen.held, task.rows, now, task.decision)
  planning_is_right(task, seen, now, planned)
  prove every trace: Trace {
    if is_planned_by(task, now, planned, trace) and trace.held == seen.held {
      is_outcome(task, now, trace, after)
    }
  } by {
    saving_gives_outcome(task, seen.held, now, planned, trace, after)
  }
}

// What has become of the person that a row is about, or of one that no row is about.
spec fn follows_matches(task: Task, matches: [Match], after: Stored) -> Bool {
  every person_id, person in task.people {
    after.people.get(person_id) is some(later)
      and (every at, row in task.rows {
        if matches.get(at) is some(found) and is_about(found, person_id) {
          if found is :person(_) {
            listing_in(later, task.roster) == Listing { entry: row }
          } else {
            listing_in(later, task.roster) == listing_in(person, task.roster)
          }
        }
      })
      and ((any found in matches { is_about(found, person_id) })
        or (current_entry(later, task.roster) is none
          and listing_in(later, task.roster)?.entry == listing_in(person, task.roster)?.entry))
  }
}

proof fn people_follow_matches(task: Task, now: Moment, trace: Trace, after: Stored) {
  require is_outcome(task, now, trace, after)
  claim follows_matches(task, trace.taken_held, after)
}

// Whoever has a row's id afterward had it before, or was given that row.
proof fn id_comes_from_row(
  task: Task,
  now: Moment,
  trace: Trace,
  after: Stored,
  at: Int,
  person_id: Int,
) {
  require is_outcome(task, now, trace, after), 0 <= at < task.rows.size
  require after.people.get(person_id) is some(later)
    and has_id(later, task.roster, task.rows[at].id)
  claim if task.people.get(person_id) is some(person) {
    trace.taken_held[at] == :person(person_id)
      or (has_id(person, task.roster, task.rows[at].id)
        and task.names(task.rows[at], person_id)
        and trace.holds_kept[at] == :person(person_id))
  } else {
    trace.taken_held[at] is :newcomer
  }

  people_follow_matches(task, now, trace, after)
}

proof fn row_is_applied(task: Task, now: Moment, trace: Trace, after: Stored, at: Int) {
  require is_outcome(task, now, trace, after), 0 <= at < task.rows.size
  claim if trace.taken_held[at] is :person(person_id) {
    after.people.get(person_id) is some(later)
      and current_entry(later, task.roster) == task.rows[at]
  }

  claim if trace.taken_held[at] is not :held(_, _) { is_applied(after, task.roster, task.rows[at]) }
}

proof fn rows_are_kept(task: Task, now: Moment, trace: Trace, after: Stored) {
  require is_outcome(task, now, trace, after)
  claim keeps_each_row(task, after)

  people_follow_matches(task, now, trace, after)
  prove every at, row in task.rows {
    (trace.taken_held[at] is :held(_, _)) == any hold in after.held { hold.entry == row }
  } by {
    if trace.taken_held[at] is :held(doubt, candidates) {
      prove is_waiting(task, trace.taken_held, Hold { entry: row, doubt, candidates })
    }
  }

  prove every at, row in task.rows {
    if trace.taken_held[at] is not :held(_, _) { is_applied(after, task.roster, row) }
  } by {
    row_is_applied(task, now, trace, after, at)
  }

  prove every at, row in task.rows {
    every person_id, person in after.people {
      if current_entry(person, task.roster) == row { trace.taken_held[at] is not :held(_, _) }
    }
  } by {
    id_comes_from_row(task, now, trace, after, at, person_id)
  }

  prove every at, row in task.rows {
    if trace.taken_held[at] is :held(doubt, candidates) {
      after.held.has(Hold { entry: row, doubt, candidates })
    }
  }
}

proof fn outcome_has_unique_ids(task: Task, now: Moment, trace: Trace, after: Stored) {
  require is_outcome(task, now, trace, after)
  claim has_unique_ids(after.people, task.roster)
  claim have_distinct_ids(after.held)

  prove every at, row in task.rows {
    every person_id, later in after.people {
      if has_id(later, task.roster, row.id) {
        if task.people.has(person_id) {
          trace.holds_kept[at] == :person(person_id)
        } else {
          trace.holds_kept[at] is :newcomer and current_entry(later, task.roster) == row
        }
      }
    }
  } by {
    id_comes_from_row(task, now, trace, after, at, person_id)
  }

  prove every person_id, later in after.people {
    if listing_in(later, task.roster) is some(listing) {
      task.rows.has(listing.entry)
        or (task.people.get(person_id) is some(person)
          and has_id(person, task.roster, listing.entry.id))
    }
  }
}

proof fn identities_are_kept(task: Task, now: Moment, trace: Trace, after: Stored) {
  require is_outcome(task, now, trace, after)
  claim keeps_identities(task, after)

  people_follow_matches(task, now, trace, after)
  prove every at, row in task.rows {
    every person_id, person in task.people {
      if has_id(person, task.roster, row.id) {
        after.people.get(person_id) is some(later)
          and (current_entry(later, task.roster) == row
            or (listing_in(later, task.roster) == listing_in(person, task.roster)
              and any hold in after.held { hold.entry == row }))
      }
    }
  } by {
    prove task.names(row, person_id) and is_about(trace.taken_held[at], person_id)
    if trace.taken_held[at] is :held(doubt, candidates) {
      prove is_waiting(task, trace.taken_held, Hold { entry: row, doubt, candidates })
    }
  }

  prove every hold in after.held {
    every person_id, person in task.people {
      if hold.candidates.has(person_id) and current_entry(person, task.roster) is some(entry) {
        after.people.get(person_id) is some(later) and current_entry(later, task.roster) == entry
      }
    }
  }
}

proof fn new_persons_hold_is_over(task: Task, trace: Trace, at: Int, hold: Hold, person_id: Int) {
  require holds_doubtful_rows(task, trace),
    trace.held.has(hold),
    trace.holds_kept.get(at) == :newcomer
  require task.rows.get(at) is some(row)
    and row.id == hold.entry.id
    and row.email == hold.entry.email
    and not task.is_decided(row)
  require hold.candidates.has(person_id), task.people.has(person_id)
  claim trace.holds_kept.has(:person(person_id))

  // The hold would have lasted if this candidate were left.
  prove not candidates_left(task, trace.hidden_held, hold).has(person_id)
}

// A row that's matched by its email takes none, unless it's a hidden match.
proof fn matched_person_has_the_id(
  task: Task,
  now: Moment,
  trace: Trace,
  after: Stored,
  at: Int,
  person_id: Int,
) {
  require is_outcome(task, now, trace, after),
    0 <= at < task.rows.size,
    trace.holds_kept.get(at) == :person(person_id)
  claim after.people.get(person_id) is some(later) and has_id(later, task.roster, task.rows[at].id)

  spec row = task.rows[at]
  people_follow_matches(task, now, trace, after)
  prove task.is_right_match(row, :person(person_id)) and not is_hidden(task, row, person_id)
  if not task.names(row, person_id) {
    prove task.points_to(row, person_id) and doubt_of(task.people[person_id], row) is none
    prove not takes_email(task, row, :person(person_id))
  }

  prove is_about(trace.taken_held[at], person_id)
}

proof fn holds_are_kept(task: Task, now: Moment, trace: Trace, after: Stored) {
  require is_outcome(task, now, trace, after)
  claim creates_no_double(task, trace.held, after)

  prove every hold in trace.held {
    every at, row in task.rows {
      every person_id in hold.candidates {
        if row.id == hold.entry.id
            and row.email == hold.entry.email
            and not task.is_decided(row)
            and trace.holds_kept[at] is :newcomer
            and task.people.has(person_id) {
          has_another_row(task, after, row, person_id)
        }
      }
    }
  } by {
    new_persons_hold_is_over(task, trace, at, hold, person_id)
    if trace.holds_kept.find(:person(person_id)) is some(own) {
      matched_person_has_the_id(task, now, trace, after, own, person_id)
    }
  }
}

proof fn decided_row_is_applied(task: Task, now: Moment, trace: Trace, after: Stored, row: Entry) {
  require is_outcome(task, now, trace, after), task.rows.has(row), task.is_decided(row)
  claim goes_to(task, after, row, task.decision?.person_id)

  if task.rows.find(row) is some(at) {
    row_is_applied(task, now, trace, after, at)
    prove trace.taken_held[at] == trace.holds_kept[at]
    if task.decision?.person_id is some(chosen) {
      prove task.names(row, chosen) and trace.taken_held[at] == :person(chosen)
    } else {
      prove trace.taken_held[at] is :newcomer
    }
  }
}

// ## Emails

// Someone shows their standing email, unless a row that takes an email was applied to them.
proof fn shows_standing_email(
  task: Task,
  now: Moment,
  trace: Trace,
  after: Stored,
  person_id: Int,
) {
  require is_outcome(task, now, trace, after), task.people.has(person_id)
  require not moves(task, trace.holds_kept, trace.taken_held, person_id)
  claim after.people.get(person_id) is some(later)
    and active_email(later) == standing_email(task, trace.holds_kept, person_id)

  people_follow_matches(task, now, trace, after)

  if trace.holds_kept.find_where(found => is_about(found, person_id)) is some(at) {
    standing_email_by_row(task, trace.holds_kept, at, person_id)
    prove is_about(trace.taken_held[at], person_id)
  }
}

// The row at `at` takes an email, and was applied to this person.
spec fn has_taken(task: Task, trace: Trace, after: Stored, at: Int, person_id: Int) -> Bool {
  task.rows.get(at) is some(row)
    and trace.holds_kept.get(at) is some(found)
    and trace.taken_held.get(at) == found
    and takes_email(task, row, found)
    and after.people.get(person_id) is some(later)
    and current_entry(later, task.roster) == row
    and active_email(later) == row.email
}

proof fn email_is_standing_or_taken(
  task: Task,
  now: Moment,
  trace: Trace,
  after: Stored,
  person_id: Int,
) {
  require is_outcome(task, now, trace, after), after.people.has(person_id)

  spec later = after.people[person_id]
  claim (any at in 0..task.rows.size { has_taken(task, trace, after, at, person_id) })
    or (current_entry(later, task.roster) is some(row)
      and task.is_decided(row)
      and task.rows.has(row)
      and active_email(later) == row.email
      and not task.people.has(person_id))
    or (task.people.has(person_id)
      and not moves(task, trace.holds_kept, trace.taken_held, person_id)
      and active_email(later) == standing_email(task, trace.holds_kept, person_id))

  if moves(task, trace.holds_kept, trace.taken_held, person_id) {
    prove every at, row in task.rows {
      if trace.holds_kept[at] == :person(person_id)
          and trace.taken_held[at] == trace.holds_kept[at]
          and takes_email(task, row, trace.holds_kept[at]) {
        has_taken(task, trace, after, at, person_id)
      }
    }
  } else if task.people.has(person_id) {
    shows_standing_email(task, now, trace, after, person_id)
  }
}

// A standing email is one that its person had, or one that the administrator accepted.
proof fn standing_email_is_old(task: Task, holds_kept: [Match], person_id: Int) {
  require task.is_valid(), fit_together(task, holds_kept)
  claim if standing_email(task, holds_kept, person_id) is some(email) {
    task.people.get(person_id) is some(person)
      and (has_email(person, email) or any at, row in task.rows {
        task.is_decided(row) and row.email == email and holds_kept[at] == :person(person_id)
      })
  }
}

proof fn taken_email_is_unshared(
  task: Task,
  now: Moment,
  trace: Trace,
  after: Stored,
  at: Int,
  person_id: Int,
  other_id: Int,
) {
  require is_outcome(task, now, trace, after), has_taken(task, trace, after, at, person_id)
  require other_id != person_id, after.people.has(other_id)
  claim active_email(after.people[other_id]) != task.rows[at].email

  outcome_has_unique_ids(task, now, trace, after)
  email_is_standing_or_taken(task, now, trace, after, other_id)
}

proof fn new_emails_are_unshared(task: Task, now: Moment, trace: Trace, after: Stored) {
  require is_outcome(task, now, trace, after)
  claim shares_no_new_email(task, after)

  prove every person_id, later in after.people {
    every other_id, other in after.people {
      if other_id != person_id
          and active_email(later) is some(email)
          and active_email(other) == email {
        may_share(task, person_id, later, email)
      }
    }
  } by {
    people_follow_matches(task, now, trace, after)
    email_is_standing_or_taken(task, now, trace, after, person_id)
    prove every at in 0..task.rows.size {
      if has_taken(task, trace, after, at, person_id) { active_email(other) != task.rows[at].email }
    } by {
      taken_email_is_unshared(task, now, trace, after, at, person_id, other_id)
    }

    prove every at, row in task.rows {
      if task.is_decided(row) and trace.holds_kept[at] == :person(person_id) {
        current_entry(later, task.roster) == row
      }
    } by {
      row_is_applied(task, now, trace, after, at)
    }
  }
}

proof fn swapped_email_is_given_up(
  task: Task,
  holds_kept: [Match],
  group: [Entry],
  at: Int,
  person_id: Int,
) {
  require task.is_valid(), follow_names(task, holds_kept), only_swaps(task, group)
  require 0 <= at < holds_kept.size,
    group.has(task.rows[at]),
    takes_email(task, task.rows[at], holds_kept[at])
  require standing_email(task, holds_kept, person_id) == task.rows[at].email
  claim any giver, other in task.rows {
    group.has(other)
      and holds_kept.get(giver) == :person(person_id)
      and takes_email(task, other, :person(person_id))
  }

  standing_email_is_old(task, holds_kept, person_id)
  spec person = task.people[person_id]

  // Their own row has another email, so it gives this one up.
  prove every giver, own in task.rows {
    if group.has(own) and has_id(person, task.roster, own.id) {
      holds_kept[giver] == :person(person_id) and takes_email(task, own, :person(person_id))
    }
  }
}

proof fn swaps_are_free(task: Task, now: Moment, trace: Trace, after: Stored, group: List<Entry>) {
  require is_outcome(task, now, trace, after), only_swaps(task, group)
  claim are_applied_by_id(task, after, group)

  right_matches_fit(task, trace.matched)
  prove follow_names(task, trace.holds_kept)
  prove every at, row in task.rows {
    every person_id: Int {
      if group.has(row)
          and takes_email(task, row, trace.holds_kept[at])
          and standing_email(task, trace.holds_kept, person_id) == row.email {
        any giver, other in task.rows {
          group.has(other)
            and trace.holds_kept.get(giver) == :person(person_id)
            and takes_email(task, other, :person(person_id))
        }
      }
    }
  } by {
    swapped_email_is_given_up(task, trace.holds_kept, group, at, person_id)
  }

  prove is_free(task, trace.holds_kept, group)
  prove every at, row in task.rows {
    every person_id, person in task.people {
      if group.has(row) and has_id(person, task.roster, row.id) {
        after.people.get(person_id) is some(later) and current_entry(later, task.roster) == row
      }
    }
  } by {
    prove task.names(row, person_id) and trace.taken_held[at] == trace.holds_kept[at]
    row_is_applied(task, now, trace, after, at)
  }
}

// ## Rows that could replace someone

spec fn only_rows_are_given(task: Task, after: Stored) -> Bool {
  every person_id, person in task.people {
    if listing_of(after.people, task.roster, person_id) is some(later) {
      task.rows.has(later.entry) or listing_in(person, task.roster)?.entry == later.entry
    }
  }
}

proof fn held_rows_person_is_unchanged(
  task: Task,
  now: Moment,
  trace: Trace,
  after: Stored,
  at: Int,
  person_id: Int,
) {
  require is_outcome(task, now, trace, after), 0 <= at < task.rows.size
  require trace.taken_held.get(at) is some(:held(_, _))
  require after.people.get(person_id) is some(later)
    and has_id(later, task.roster, task.rows[at].id)
  claim task.people.get(person_id) is some(person)
    and listing_in(person, task.roster) == listing_in(after.people[person_id], task.roster)
}

proof fn held_row_was_risky_before(
  task: Task,
  seen: Stored,
  now: Moment,
  after: Stored,
  hold: Hold,
) {
  require leads_to(task, seen, now, after)
  require after.held.has(hold), reports.is_risky_row(hold.entry, after.people, task.roster)
  claim task.rows.has(hold.entry) and reports.is_risky_row(hold.entry, task.people, task.roster)

  has_a_trace(task, seen, now, after)
  prove every trace: Trace {
    every at, row in task.rows {
      every person_id, later in after.people {
        if is_outcome(task, now, trace, after)
            and trace.taken_held.get(at) is some(found)
            and is_hold_for(row, found, hold)
            and has_id(later, task.roster, row.id) {
          task.people.get(person_id) is some(person)
            and listing_in(person, task.roster) == listing_in(later, task.roster)
        }
      }
    }
  } by {
    held_rows_person_is_unchanged(task, now, trace, after, at, person_id)
  }
}

// ## The last snapshot

spec fn applied_are_no_candidates(task: Task, after: Stored) -> Bool {
  every person_id, person in after.people {
    every hold in after.held {
      if hold.candidates.has(person_id) and current_entry(person, task.roster) is some(entry) {
        not task.rows.has(entry)
      }
    }
  }
}

proof fn candidates_have_no_row(task: Task, now: Moment, trace: Trace, after: Stored) {
  require is_outcome(task, now, trace, after)
  claim applied_are_no_candidates(task, after)

  rows_are_kept(task, now, trace, after)
  prove every person_id, person in after.people {
    every hold in after.held {
      every at, row in task.rows {
        if hold.candidates.has(person_id) { current_entry(person, task.roster) != row }
      }
    }
  } by {
    prove is_waiting(task, trace.taken_held, hold)
    if hold.candidates.has(person_id) and current_entry(person, task.roster) == row {
      prove is_applied(after, task.roster, row)

      id_comes_from_row(task, now, trace, after, at, person_id)
    }
  }
}

proof fn saved_rows_are_recovered(task: Task, after: Stored, people: People) {
  require are_distinct(task.rows),
    keeps_each_row(task, after),
    applied_are_no_candidates(task, after)
  require has_unique_ids(after.people, task.roster), have_distinct_ids(after.held)
  require have_same_list(after.people, people, task.roster)
  claim are_same_rows(task.rows, last_snapshot(people, task.roster, after.held))

  prove has_unique_ids(people, task.roster)
  prove are_held_apart(people, task.roster, after.held)
  prove every row in task.rows { is_in_last_snapshot(people, task.roster, after.held, row) }
  prove every row: Entry {
    if is_in_last_snapshot(people, task.roster, after.held, row) { task.rows.has(row) }
  }
}
