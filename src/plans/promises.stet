// What's true of the directory after any upload or decision, if its plan is saved as `is_saved`
// says. That directory.save does so is only tested.
part of plans

// People, and the rows of one list that are held.
pub data Stored { people: People, held: List<Hold> }

// Each change replaces a listing, each newcomer becomes one new person, and nothing else is
// touched.
spec fn is_saved(
  people: People,
  roster: Roster,
  held: [Hold],
  planned: Plan,
  after: Stored,
) -> Bool {
  opaque

  (every person_id, person in people {
    after.people.get(person_id) is some(later)
      and listing_in(later, other_list(roster)) == listing_in(person, other_list(roster))
      and (every change in planned.changes {
        if change.person_id == person_id { listing_in(later, roster) == change.listing }
      })
      and (listing_in(later, roster) == listing_in(person, roster)
        or any change in planned.changes { change.person_id == person_id })
  })
    and are_created(people, roster, planned.newcomers, after.people)
    and has_no_repeats(after.held)
    and (every hold in planned.opened_holds { after.held.has(hold) })
    and (every hold in held {
      planned.closed_holds.has(hold.entry.id) or after.held.has(hold)
    })
    and every hold in after.held {
      planned.opened_holds.has(hold)
        or (held.has(hold) and not planned.closed_holds.has(hold.entry.id))
    }
}

spec fn are_created(people: People, roster: Roster, newcomers: [Entry], after: People) -> Bool {
  (every entry in newcomers {
    any person_id, person in after {
      not people.has(person_id) and current_entry(person, roster) == entry
    }
  })
    and every person_id, person in after {
      if not people.has(person_id) {
        listing_in(person, other_list(roster)) is none
          and current_entry(person, roster) is some(entry)
          and newcomers.has(entry)
          and every other_id, other in after {
            if not people.has(other_id) and current_entry(other, roster) == entry {
              other_id == person_id
            }
          }
      }
    }
}

// Planning the task from what was read, and saving that plan, leaves `after`. `task` has everyone.
pub spec fn leads_to(task: Task, seen: Stored, now: Moment, after: Stored) -> Bool {
  task.is_valid()
    and have_distinct_ids(seen.held)
    and covers(seen, task)
    and plan(seen.people, task.roster, seen.held, task.rows, now, task.decision) returns _
    and is_saved(
      task.people,
      task.roster,
      seen.held,
      plan(seen.people, task.roster, seen.held, task.rows, now, task.decision),
      after,
    )
}

spec fn is_applied(after: Stored, roster: Roster, row: Entry) -> Bool {
  any _, person in after.people { current_entry(person, roster) == row }
}

// Each row is either applied or held, and nothing else is held. Whoever the list has afterward has
// a row that was applied, or may be a row that's held.
pub proof fn each_row_is_applied_or_held(task: Task, seen: Stored, now: Moment, after: Stored) {
  require leads_to(task, seen, now, after)
  claim keeps_each_row(task, after)

  has_a_trace(task, seen, now, after)
  prove every trace: Trace {
    if is_outcome(task, now, trace, after) { keeps_each_row(task, after) }
  } by {
    rows_are_kept(task, now, trace, after)
  }
}

spec fn keeps_each_row(task: Task, after: Stored) -> Bool {
  (every row in task.rows {
    is_applied(after, task.roster, row) != any hold in after.held { hold.entry == row }
  })
    and (every hold in after.held { task.rows.has(hold.entry) })
    and every person_id, person in after.people {
      if current_entry(person, task.roster) is some(entry) {
        task.rows.has(entry) or any hold in after.held { hold.candidates.has(person_id) }
      }
    }
}

// No plan gives one id to two people or to two holds, which the database would refuse.
pub proof fn ids_stay_unique(task: Task, seen: Stored, now: Moment, after: Stored) {
  require leads_to(task, seen, now, after)
  claim has_unique_ids(after.people, task.roster) and have_distinct_ids(after.held)

  has_a_trace(task, seen, now, after)
  prove every trace: Trace {
    if is_outcome(task, now, trace, after) {
      has_unique_ids(after.people, task.roster) and have_distinct_ids(after.held)
    }
  } by {
    outcome_has_unique_ids(task, now, trace, after)
  }
}

// Nobody is mistaken for someone else, or dropped by mistake, in an upload or a decision.
pub proof fn nobody_is_mistaken(task: Task, seen: Stored, now: Moment, after: Stored) {
  require leads_to(task, seen, now, after)
  claim keeps_identities(task, after)

  has_a_trace(task, seen, now, after)
  prove every trace: Trace {
    if is_outcome(task, now, trace, after) { keeps_identities(task, after) }
  } by {
    identities_are_kept(task, now, trace, after)
  }
}

spec fn keeps_identities(task: Task, after: Stored) -> Bool {
  every person_id, person in task.people {
    after.people.get(person_id) is some(later)
      // Someone whose id is in the snapshot keeps it. They get that row, or stay as they were while
      // it's held.
      and (every row in task.rows {
        if has_id(person, task.roster, row.id) {
          current_entry(later, task.roster) == row
            or (listing_in(later, task.roster) == listing_in(person, task.roster)
              and any hold in after.held { hold.entry == row })
        }
      })
      // They only get another id from the administrator, or from a row with their current email and
      // name.
      and (if listing_in(later, task.roster) is some(listing)
          and not has_id(person, task.roster, listing.entry.id) {
            (task.decision is some(decided)
                and decided.row_id == listing.entry.id
                and decided.person_id == person_id)
              or doubt_of(person, listing.entry) is none
          })
      // If personnel lists them, its row has to have the email and name that their profile shows.
      and (if task.roster == :personnel
          and current_entry(person, :personnel) is some(shown)
          and later.personnel is some(listing)
          and listing.entry.id != shown.id
          and not task.is_decided(listing.entry) {
            listing.entry.email == shown.email
              and unicode.name_key(listing.entry.name) == unicode.name_key(shown.name)
          })
      // They aren't dropped while a held row may be theirs.
      and every hold in after.held {
        if hold.candidates.has(person_id) and current_entry(person, task.roster) is some(entry) {
          current_entry(later, task.roster) == entry
        }
      }
  }
}

// Someone whom the list has dropped, or has never had, only gets on it by a row that's applied to
// them. The other list is left as it was, so no leaver becomes active in any other way.
pub proof fn no_held_row_brings_anyone_back(task: Task, seen: Stored, now: Moment, after: Stored) {
  require leads_to(task, seen, now, after)
  claim only_applied_rows_bring_back(task, after)

  has_a_trace(task, seen, now, after)
  each_row_is_applied_or_held(task, seen, now, after)
}

spec fn only_applied_rows_bring_back(task: Task, after: Stored) -> Bool {
  every person_id, person in task.people {
    after.people.get(person_id) is some(later)
      and listing_in(later, other_list(task.roster)) == listing_in(person, other_list(task.roster))
      and if current_entry(person, task.roster) is none
          and current_entry(later, task.roster) is some(entry) {
            task.rows.has(entry) and every hold in after.held { hold.entry.id != entry.id }
          }
  }
}

// Unless the administrator says so, a held row that's sent with the same id and email only makes a
// new person once each of its candidates has another row, or is no longer in the directory.
pub proof fn no_hold_slips_through(task: Task, seen: Stored, now: Moment, after: Stored) {
  require leads_to(task, seen, now, after)
  claim creates_no_double(task, seen.held, after)

  has_a_trace(task, seen, now, after)
  prove every trace: Trace {
    if is_outcome(task, now, trace, after) { creates_no_double(task, trace.held, after) }
  } by {
    holds_are_kept(task, now, trace, after)
  }
}

spec fn creates_no_double(task: Task, held: [Hold], after: Stored) -> Bool {
  every hold in held {
    every row in task.rows {
      if row.id == hold.entry.id
          and row.email == hold.entry.email
          and not task.is_decided(row)
          and goes_to(task, after, row, none) {
        every person_id in hold.candidates {
          if task.people.has(person_id) { has_another_row(task, after, row, person_id) }
        }
      }
    }
  }
}

spec fn has_another_row(task: Task, after: Stored, row: Entry, person_id: Int) -> Bool {
  after.people.get(person_id) is some(later)
    and any other in task.rows { other.id != row.id and has_id(later, task.roster, other.id) }
}

// A row that the administrator has decided is applied, to the person they chose or to a new one.
pub proof fn a_decision_is_carried_out(
  task: Task,
  seen: Stored,
  now: Moment,
  after: Stored,
  row: Entry,
) {
  require leads_to(task, seen, now, after), task.rows.has(row), task.is_decided(row)
  claim goes_to(task, after, row, task.decision?.person_id)

  has_a_trace(task, seen, now, after)
  prove every trace: Trace {
    if is_outcome(task, now, trace, after) { goes_to(task, after, row, task.decision?.person_id) }
  } by {
    decided_row_is_applied(task, now, trace, after, row)
  }
}

spec fn goes_to(task: Task, after: Stored, row: Entry, chosen: Int?) -> Bool {
  any person_id, person in after.people {
    current_entry(person, task.roster) == row
      and if chosen is none { not task.people.has(person_id) } else { chosen == person_id }
  }
}

// Any people can pass their emails among themselves, or take unused ones, whatever else is in the
// snapshot. `group` has their rows.
pub proof fn swapped_emails_are_applied(
  task: Task,
  seen: Stored,
  now: Moment,
  after: Stored,
  group: List<Entry>,
) {
  require leads_to(task, seen, now, after), only_swaps(task, group)
  claim are_applied_by_id(task, after, group)

  has_a_trace(task, seen, now, after)
  prove every trace: Trace {
    if is_outcome(task, now, trace, after) { are_applied_by_id(task, after, group) }
  } by {
    swaps_are_free(task, now, trace, after, group)
  }
}

// Whoever has one of the group's emails, in either list, has a row in the group and gets their
// email from this list.
spec fn only_swaps(task: Task, group: [Entry]) -> Bool {
  every row in group {
    task.rows.has(row) and not task.is_decided(row) and every _, person in task.people {
      if has_email(person, row.email) {
        (any own in group { has_id(person, task.roster, own.id) })
          and (task.roster == :personnel or current_entry(person, :personnel) is none)
      }
    }
  }
}

spec fn are_applied_by_id(task: Task, after: Stored, group: [Entry]) -> Bool {
  every row in group {
    every person_id, person in task.people {
      if has_id(person, task.roster, row.id) {
        after.people.get(person_id) is some(later) and current_entry(later, task.roster) == row
      }
    }
  }
}

// Unless the administrator accepts it, no row gives someone an email that they weren't showing and
// that another active person shows. They can only come to share the other list's, by being dropped.
pub proof fn no_email_is_taken(task: Task, seen: Stored, now: Moment, after: Stored) {
  require leads_to(task, seen, now, after)
  claim shares_no_new_email(task, after)

  has_a_trace(task, seen, now, after)
  prove every trace: Trace {
    if is_outcome(task, now, trace, after) { shares_no_new_email(task, after) }
  } by {
    new_emails_are_unshared(task, now, trace, after)
  }
}

spec fn shares_no_new_email(task: Task, after: Stored) -> Bool {
  every person_id, later in after.people {
    every other_id, other in after.people {
      if other_id != person_id
          and active_email(later) is some(email)
          and active_email(other) == email {
        may_share(task, person_id, later, email)
      }
    }
  }
}

spec fn may_share(task: Task, person_id: Int, later: Person, email: Text) -> Bool {
  (task.people.get(person_id) is some(person)
      and (active_email(person) == email
        or (current_entry(later, task.roster) is none
          and current_entry(person, other_list(task.roster))?.email == email)))
    or (current_entry(later, task.roster) is some(row) and task.is_decided(row))
}

// The brake goes by a report's `at_risk`. However many people end up dropped or replaced, they're
// no more than that.
pub proof fn no_risky_change_goes_uncounted(
  task: Task,
  seen: Stored,
  now: Moment,
  after: Stored,
  affected: List<Int>,
  planned: Plan,
) {
  require leads_to(task, seen, now, after), affected.all_distinct(id => id)
  require planned == plan(seen.people, task.roster, seen.held, task.rows, now, task.decision)
  require every person_id in affected { is_dropped_or_replaced(task, after, person_id) }
  claim if reports.report_of(planned, seen.people, task.roster, seen.held) returns report {
    affected.size <= report.at_risk
  }

  spec risky =
    planned.changes.filter(change => reports.is_risky_change(change, seen.people, task.roster))
  spec ids = risky.map(change => change.person_id)
  prove every person_id in affected { ids.has(person_id) } by {
    risky_change_is_planned(task, seen, planned, after, person_id)
  }

  pigeonhole(affected, id => id, ids)
}

proof fn risky_change_is_planned(
  task: Task,
  seen: Stored,
  planned: Plan,
  after: Stored,
  person_id: Int,
) {
  require is_saved(task.people, task.roster, seen.held, planned, after), covers(seen, task)
  require every change in planned.changes { seen.people.has(change.person_id) }
  require is_dropped_or_replaced(task, after, person_id)
  claim any change in planned.changes { change.person_id == person_id }
  claim every change in planned.changes {
    if change.person_id == person_id { reports.is_risky_change(change, seen.people, task.roster) }
  }
}

// The list had them and no longer does, or their id has another email and another name.
spec fn is_dropped_or_replaced(task: Task, after: Stored, person_id: Int) -> Bool {
  last = listing_of(task.people, task.roster, person_id) else return false
  later = after.people.get(person_id) else return true
  row = current_entry(later, task.roster) else return last.dropped_at is none
  reports.replaces(row, last.entry)
}

// A held row that could replace someone has a risk in the report, unless the list already held it
// and it could then too. So by induction, each such row has been counted by some upload's report.
pub proof fn no_risky_row_goes_uncounted(
  task: Task,
  seen: Stored,
  now: Moment,
  after: Stored,
  planned: Plan,
  hold: Hold,
) {
  require leads_to(task, seen, now, after)
  require planned == plan(seen.people, task.roster, seen.held, task.rows, now, task.decision)
  require after.held.has(hold), reports.is_risky_row(hold.entry, after.people, task.roster)
  claim reports.is_risky_row(hold.entry, task.people, task.roster)
  claim if reports.report_of(planned, seen.people, task.roster, seen.held) returns report {
    reports.is_held_already(hold.entry, seen.held)
      or any shown in report.holds { shown.row == hold.entry and shown.risk == :replaced }
  }

  held_row_was_risky_before(task, seen, now, after, hold)
  narrowed_task_is_valid(task, seen)
}

// A decision has no report. It only replaces someone by a row that was held, and any row that it
// leaves held and that could replace someone was held, and could, before.
pub proof fn a_decision_brings_no_risky_row(task: Task, seen: Stored, now: Moment, after: Stored) {
  require leads_to(task, seen, now, after)
  require every row in task.rows {
    is_in_last_snapshot(seen.people, task.roster, seen.held, row)
  }

  claim every person_id, person in task.people {
    if listing_in(person, task.roster) is some(last)
        and listing_of(after.people, task.roster, person_id) is some(later)
        and reports.replaces(later.entry, last.entry) {
      any hold in seen.held { hold.entry == later.entry }
    }
  }

  claim every hold in after.held {
    if reports.is_risky_row(hold.entry, after.people, task.roster) {
      reports.is_risky_row(hold.entry, task.people, task.roster)
        and any earlier in seen.held { earlier.entry == hold.entry }
    }
  }

  has_a_trace(task, seen, now, after)
  prove every trace: Trace {
    if is_outcome(task, now, trace, after) { only_rows_are_given(task, after) }
  } by {
    people_follow_matches(task, now, trace, after)
  }

  prove every hold in after.held {
    if reports.is_risky_row(hold.entry, after.people, task.roster) {
      task.rows.has(hold.entry) and reports.is_risky_row(hold.entry, task.people, task.roster)
    }
  } by {
    held_row_was_risky_before(task, seen, now, after, hold)
  }
}

// Sending the same rows again changes nothing, in any order and at any time. That's so after a
// decision about them too. `people` is whoever is read the second time.
pub proof fn a_repeat_changes_nothing(
  task: Task,
  seen: Stored,
  now: Moment,
  after: Stored,
  again: List<Entry>,
  people: People,
  later: Moment,
) {
  require leads_to(task, seen, now, after), are_same_rows(task.rows, again)
  require covers(Stored { people, held: after.held }, repeat_of(task, after, again))
  claim if plan(people, task.roster, after.held, again, later) returns planned { is_empty(planned) }

  has_a_trace(task, seen, now, after)
  ids_stay_unique(task, seen, now, after)
  if plan(people, task.roster, after.held, again, later) returns planned {
    spec reread = Stored { people, held: after.held }
    planning_is_right(repeat_of(task, after, again), reread, later, planned)
    prove every trace: Trace {
      if is_outcome(task, now, trace, after) { is_empty(planned) }
    } by {
      right_repeat_is_empty(task, now, trace, after, again, later, planned)
    }
  }
}

spec fn are_same_rows(rows: [Entry], again: [Entry]) -> Bool {
  are_distinct(again) and every row: Entry { again.has(row) == rows.has(row) }
}

spec fn is_empty(planned: Plan) -> Bool {
  planned.newcomers.is_empty()
    and planned.changes.is_empty()
    and planned.opened_holds.is_empty()
    and planned.closed_holds.is_empty()
}

// A decision isn't sent the snapshot, and works it out from what was saved. It gets the same rows,
// whatever the other list has done since. `people` is whoever it reads.
pub proof fn the_snapshot_is_recovered(
  task: Task,
  seen: Stored,
  now: Moment,
  after: Stored,
  people: People,
) {
  require leads_to(task, seen, now, after), have_same_list(after.people, people, task.roster)
  claim are_same_rows(task.rows, last_snapshot(people, task.roster, after.held))

  has_a_trace(task, seen, now, after)
  ids_stay_unique(task, seen, now, after)

  // Each row is saved as a hold or a listing, and no such listing is taken for a candidate's.
  each_row_is_applied_or_held(task, seen, now, after)
  prove every trace: Trace {
    if is_outcome(task, now, trace, after) { applied_are_no_candidates(task, after) }
  } by {
    candidates_have_no_row(task, now, trace, after)
  }

  saved_rows_are_recovered(task, after, people)
}

// `others` has the same listings in this list, but may leave out any that were dropped.
spec fn have_same_list(people: People, others: People, roster: Roster) -> Bool {
  every person_id: Int {
    listing_of(people, roster, person_id) == listing_of(others, roster, person_id)
      or (not others.has(person_id)
        and listing_of(people, roster, person_id)?.dropped_at is not none)
  }
}

spec fn listing_of(people: People, roster: Roster, person_id: Int) -> Listing? {
  listing_in(try people.get(person_id), roster)
}
