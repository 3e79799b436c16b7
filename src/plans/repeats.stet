// Why a repeat changes nothing. A row that was applied is now found by its id, and a row that was
// held meets just what it met before. The rows that are held for their emails are as few as can be,
// so the second run can't free any of them.
part of plans

spec fn repeat_of(task: Task, after: Stored, again: List<Entry>) -> Task {
  Task { people: after.people, roster: task.roster, rows: again, decision: none }
}

// `task` led to `after`, by way of `trace`, and `again` has the same rows.
data Repeat { task: Task, now: Moment, trace: Trace, after: Stored, again: List<Entry> }

spec fn Repeat.second(self) -> Task { repeat_of(@task, @after, @again) }

spec fn Repeat.is_valid(self) -> Bool {
  is_outcome(@task, @now, @trace, @after)
    and are_same_rows(@task.rows, @again)
    and @trace.holds_kept.size == @task.rows.size
    and @trace.taken_held.size == @task.rows.size
    and has_unique_ids(@after.people, @task.roster)
}

spec fn Repeat.was_held(self, at: Int) -> Bool {
  0 <= at < @task.rows.size and @trace.taken_held.get(at) is some(found) and found is :held(_, _)
}

// ## Matching by id and email

proof fn held_row_names_the_same(run: Repeat, at: Int) {
  require run.is_valid(), run.was_held(at)

  spec row = run.task.rows[at]
  claim every person_id: Int {
    run.second().names(row, person_id) == run.task.names(row, person_id)
  }

  claim run.second().is_unknown(row) == run.task.is_unknown(row)

  prove not run.task.is_decided(row)
  prove every person_id: Int {
    if run.second().names(row, person_id) { run.task.names(row, person_id) }
  }
}

proof fn pointing_is_about(
  task: Task,
  now: Moment,
  trace: Trace,
  after: Stored,
  at: Int,
  person_id: Int,
) {
  require is_outcome(task, now, trace, after),
    0 <= at < task.rows.size,
    task.points_to(task.rows[at], person_id)
  claim is_about(trace.holds_kept[at], person_id) and is_about(trace.taken_held[at], person_id)
}

// Someone whom a held row points to is left as they were.
proof fn candidate_is_unchanged(run: Repeat, at: Int, person_id: Int) {
  require run.is_valid(), run.was_held(at), run.task.points_to(run.task.rows[at], person_id)
  claim run.task.people.get(person_id) is some(person)
    and run.after.people.get(person_id) is some(later)
    and later.personnel == person.personnel
    and later.contractor == person.contractor

  pointing_is_about(run.task, run.now, run.trace, run.after, at, person_id)
}

// Someone whom no row names now was there before, with the same values, and no row named them.
proof fn unnamed_is_as_before(run: Repeat, person_id: Int) {
  require run.is_valid(), run.after.people.has(person_id), not run.second().is_named(person_id)
  claim not run.task.is_named(person_id)
  claim run.task.people.get(person_id) is some(person)
    and run.after.people[person_id].personnel?.entry == person.personnel?.entry
    and run.after.people[person_id].contractor?.entry == person.contractor?.entry

  spec later = run.after.people[person_id]
  people_follow_matches(run.task, run.now, run.trace, run.after)
  prove every row in run.task.rows { not has_id(later, run.task.roster, row.id) }

  prove run.task.people.has(person_id)
}

proof fn held_row_points_the_same(run: Repeat, at: Int, person_id: Int) {
  require run.is_valid(), run.was_held(at)

  spec row = run.task.rows[at]
  claim run.second().points_to(row, person_id) == run.task.points_to(row, person_id)

  held_row_names_the_same(run, at)
  if run.task.points_to(row, person_id) {
    candidate_is_unchanged(run, at, person_id)
    prove run.task.is_valid()
    prove every other in run.again { not run.second().names(other, person_id) } by {
      prove run.task.rows.has(other) and not run.task.names(other, person_id)
    }
  } else if run.second().points_to(row, person_id) {
    unnamed_is_as_before(run, person_id)
  }
}

proof fn held_row_has_the_same_doubt(run: Repeat, at: Int, person_id: Int) {
  require run.is_valid(), run.was_held(at), run.task.points_to(run.task.rows[at], person_id)

  spec row = run.task.rows[at]
  claim run.second().doubt(row, person_id) == run.task.doubt(row, person_id)

  candidate_is_unchanged(run, at, person_id)
  prove every i, other in run.task.rows {
    if i != at {
      run.second().points_to(other, person_id) == run.task.points_to(other, person_id)
    }
  } by {
    if run.was_held(i) {
      held_row_points_the_same(run, i, person_id)
    } else {
      row_is_applied(run.task, run.now, run.trace, run.after, i)
      if run.task.points_to(other, person_id) {
        pointing_is_about(run.task, run.now, run.trace, run.after, i, person_id)
      }
    }
  }

  prove every other in run.task.rows {
    if other.id != row.id {
      run.second().points_to(other, person_id) == run.task.points_to(other, person_id)
    }
  }

  prove run.second().is_contested(row, person_id) == run.task.is_contested(row, person_id)
}

proof fn held_row_matches_the_same(run: Repeat, at: Int) {
  require run.is_valid(), run.was_held(at)

  spec row = run.task.rows[at]
  claim run.second().is_right_match(row, run.trace.matched[at])

  held_row_names_the_same(run, at)
  prove every person_id: Int {
    run.second().points_to(row, person_id) == run.task.points_to(row, person_id)
  } by {
    held_row_points_the_same(run, at, person_id)
  }

  prove every person_id: Int {
    if run.task.points_to(row, person_id) {
      run.second().doubt(row, person_id) == run.task.doubt(row, person_id)
    }
  } by {
    held_row_has_the_same_doubt(run, at, person_id)
  }
}

// The rules leave no choice.
proof fn only_one_match_is_right(task: Task, row: Entry, found: Match, other: Match) {
  require has_unique_ids(task.people, task.roster), task.decision is none
  require task.is_right_match(row, found), task.is_right_match(row, other)
  claim found == other

  if found is :held(_, ids) {
    prove task.points_to(row, ids[0])
      and if ids.size > 1 { task.points_to(row, ids[1]) and ids[0] < ids[1] }
  }

  if other is :held(_, ids) {
    prove task.points_to(row, ids[0])
      and if ids.size > 1 { task.points_to(row, ids[1]) and ids[0] < ids[1] }
  }

  if found is :held(_, ids) and other is :held(_, other_ids) {
    prove every id in ids { other_ids.has(id) }
    same_members_sorted(ids, other_ids, (a, b) => a < b)
  }
}

// What the second run makes of the row that was at `at`, by its id and email.
spec fn Repeat.is_matched_again(self, at: Int, found: Match) -> Bool {
  row = @task.rows.get(at) else return false
  if @was_held(at) {
    @trace.matched.get(at) == found
      and takes_email(@second(), row, found) == takes_email(@task, row, found)
      and if found is :person(id) { is_hidden(@second(), row, id) == is_hidden(@task, row, id) }
  } else {
    found is :person(person_id)
      and @after.people.get(person_id) is some(later)
      and current_entry(later, @task.roster) == row
      and not takes_email(@second(), row, found)
  }
}

proof fn row_is_matched_again(run: Repeat, at: Int, found: Match) {
  require run.is_valid(),
    0 <= at < run.task.rows.size,
    run.second().is_right_match(run.task.rows[at], found)
  claim run.is_matched_again(at, found)

  spec row = run.task.rows[at]
  if run.was_held(at) {
    held_row_matches_the_same(run, at)
    only_one_match_is_right(run.second(), row, found, run.trace.matched[at])
    if found is :person(person_id) {
      people_follow_matches(run.task, run.now, run.trace, run.after)
      prove is_about(run.trace.taken_held[at], person_id) and not run.task.is_decided(row)
    }
  } else {
    row_is_applied(run.task, run.now, run.trace, run.after, at)
    prove every person_id, later in run.after.people {
      if current_entry(later, run.task.roster) == row { found == :person(person_id) }
    } by {
      only_one_match_is_right(run.second(), row, found, :person(person_id))
    }
  }
}

// ## Hidden matches, and holds that last

spec fn Repeat.is_matched_by(self, second: Trace) -> Bool {
  @is_valid()
    and second.held == @after.held
    and holds_doubtful_rows(@second(), second)
    and only_holds_more(@second(), second.matched, second.holds_kept)
    and every at, row in @task.rows {
      every place, same in @again {
        if same == row { @is_matched_again(at, second.matched[place]) }
      }
    }
}

proof fn candidate_is_still_unmatched(run: Repeat, second: Trace, person_id: Int) {
  require run.is_matched_by(second),
    run.task.people.has(person_id),
    not run.trace.hidden_held.has(:person(person_id))
  claim run.after.people.has(person_id) and not second.hidden_held.has(:person(person_id))

  if second.hidden_held.find(:person(person_id)) is some(place) {
    prove holds_hidden_matches(run.second(), second.matched, second.hidden_held)
    kept_rows_were_new(run.task, run.trace.held, run.trace.hidden_held, run.trace.holds_kept)
    spec at = run.origin_of(place)
    prove run.is_matched_again(at, :person(person_id))
    if not run.was_held(at) {
      id_comes_from_row(run.task, run.now, run.trace, run.after, at, person_id)
    }

    prove run.trace.holds_kept[at] == :person(person_id)
  }
}

// A held row that points to nobody finds its own hold, and all of that hold's candidates are left.
proof fn hold_lasts_again(run: Repeat, second: Trace, at: Int, place: Int) {
  require run.is_matched_by(second), run.was_held(at), run.trace.matched.get(at) == :newcomer
  require 0 <= place < run.again.size, run.again[place] == run.task.rows[at]
  claim second.holds_kept[place] == run.trace.holds_kept[at]

  spec row = run.task.rows[at]
  prove holds_hidden_matches(run.second(), second.matched, second.hidden_held)
  prove second.hidden_held[place] is :newcomer
  prove keeps_holds(run.second(), run.after.held, second.hidden_held, second.holds_kept)
  prove every hold in run.after.held {
    if hold.entry.id == row.id { is_hold_for(row, run.trace.taken_held[at], hold) }
  } by {
    prove is_waiting(run.task, run.trace.taken_held, hold)
  }

  if run.trace.holds_kept[at] is :held(doubt, candidates) {
    spec hold = Hold { entry: row, doubt, candidates }
    prove is_waiting(run.task, run.trace.taken_held, hold) and run.after.held.has(hold)
    prove holds_hidden_matches(run.task, run.trace.matched, run.trace.hidden_held)
    kept_rows_were_new(run.task, run.trace.held, run.trace.hidden_held, run.trace.holds_kept)
    prove every id in candidates {
      run.after.people.has(id) and not second.hidden_held.has(:person(id))
    } by {
      candidate_is_still_unmatched(run, second, id)
    }

    whole_hold_lasts(
      run.second(),
      run.after.held,
      second.hidden_held,
      second.holds_kept,
      place,
      hold,
    )
  } else {
    prove every hold in run.after.held { not lasts(run.second(), second.hidden_held, place, hold) }
  }
}

// The same, once doubtful rows are held. Their doubts are left for `row_has_the_same_doubt`.
spec fn Repeat.is_met_again(self, at: Int, found: Match) -> Bool {
  row = @task.rows.get(at) else return false
  if @was_held(at) {
    @trace.holds_kept.get(at) is some(earlier)
      and differ_only_in_doubt(earlier, found)
      and takes_email(@second(), row, found) == takes_email(@task, row, found)
  } else {
    found is :person(person_id)
      and @after.people.get(person_id) is some(later)
      and current_entry(later, @task.roster) == row
      and not takes_email(@second(), row, found)
  }
}

spec fn differ_only_in_doubt(found: Match, other: Match) -> Bool {
  if found is :held(_, ids) { other is :held(_, same) and same == ids } else { other == found }
}

proof fn row_is_met_again(run: Repeat, second: Trace, at: Int, place: Int) {
  require run.is_matched_by(second), 0 <= at < run.task.rows.size, 0 <= place < run.again.size
  require run.again[place] == run.task.rows[at]
  claim run.is_met_again(at, second.holds_kept[place])

  prove run.is_matched_again(at, second.matched[place])
  prove only_holds_more(run.task, run.trace.matched, run.trace.holds_kept)

  if run.was_held(at) and run.trace.matched[at] is :newcomer {
    hold_lasts_again(run, second, at, place)
  }
}

// ## Holding taken emails

// `second` has the second run's matches.
spec fn Repeat.is_traced_by(self, second: Trace) -> Bool {
  @is_valid()
    and @second().is_valid()
    and second.holds_kept.size == @again.size
    and second.taken_held.size == @again.size
    and holds_taken_emails(@second(), second.holds_kept, second.taken_held)
    and fit_together(@second(), second.holds_kept)
    and fit_together(@second(), second.taken_held)
    and every at, row in @task.rows {
      every place, same in @again {
        if same == row { @is_met_again(at, second.holds_kept[place]) }
      }
    }
}

proof fn repeat_is_traced(run: Repeat, second: Trace) {
  require run.is_valid(), are_settled(run.second(), second), second.held == run.after.held
  claim run.is_traced_by(second) and run.is_matched_by(second)

  doubtful_matches_fit(run.second(), second)
  held_matches_fit(run.second(), second)
  prove every at, row in run.task.rows {
    every place, same in run.again {
      if same == row { run.is_matched_again(at, second.matched[place]) }
    }
  } by {
    row_is_matched_again(run, at, second.matched[place])
  }

  prove run.is_matched_by(second)
  prove every at, row in run.task.rows {
    every place, same in run.again {
      if same == row { run.is_met_again(at, second.holds_kept[place]) }
    }
  } by {
    row_is_met_again(run, second, at, place)
  }
}

// Where the row that was at `at` is the second time.
spec fn Repeat.place_of(self, at: Int) -> Int {
  claim if are_same_rows(@task.rows, @again) and 0 <= at < @task.rows.size {
    0 <= result < @again.size and @again[result] == @task.rows[at]
  }

  row = @task.rows.get(at) else return 0
  @again.find(row) else 0
}

spec fn Repeat.origin_of(self, place: Int) -> Int {
  claim if are_same_rows(@task.rows, @again) and 0 <= place < @again.size {
    0 <= result < @task.rows.size and @task.rows[result] == @again[place]
  }

  row = @again.get(place) else return 0
  @task.rows.find(row) else 0
}

// The second run has a row about everyone whom the list has.
proof fn listed_person_has_a_row(run: Repeat, second: Trace, person_id: Int) {
  require run.is_traced_by(second), run.after.people.has(person_id)
  require current_entry(run.after.people[person_id], run.task.roster) is not none
  claim any found in second.holds_kept { is_about(found, person_id) }

  people_follow_matches(run.task, run.now, run.trace, run.after)
  spec entry = current_entry(run.after.people[person_id], run.task.roster)
  prove any at, row in run.task.rows {
    entry == row or (run.was_held(at) and is_about(run.trace.holds_kept[at], person_id))
  }

  prove every at, row in run.task.rows {
    if entry == row or (run.was_held(at) and is_about(run.trace.holds_kept[at], person_id)) {
      is_about(second.holds_kept[run.place_of(at)], person_id)
    }
  } by {
    prove entry != row or run.second().names(run.again[run.place_of(at)], person_id)
  }
}

proof fn everyone_stands_as_shown(run: Repeat, second: Trace, person_id: Int) {
  require run.is_traced_by(second), run.after.people.has(person_id)

  spec later = run.after.people[person_id]
  claim standing_email(run.second(), second.holds_kept, person_id) == active_email(later)

  if current_entry(later, run.task.roster) is not none {
    listed_person_has_a_row(run, second, person_id)
  }
}

// The rows that the second run doesn't hold for their emails.
spec fn Repeat.are_let_through(self, second: Trace, group: [Entry]) -> Bool {
  every place, row in @again {
    group.has(row) == (second.taken_held.get(place) == second.holds_kept.get(place))
  }
}

proof fn email_was_given_up(run: Repeat, second: Trace, group: [Entry], at: Int, person_id: Int) {
  require run.is_traced_by(second), run.are_let_through(second, group), 0 <= at < run.task.rows.size
  require group.has(run.task.rows[at]),
    takes_email(run.task, run.task.rows[at], run.trace.holds_kept[at])
  require standing_email(run.task, run.trace.holds_kept, person_id) == run.task.rows[at].email
  claim any giver, other in run.task.rows {
    group.has(other)
      and run.trace.holds_kept.get(giver) == :person(person_id)
      and takes_email(run.task, other, :person(person_id))
  }

  if moves(run.task, run.trace.holds_kept, run.trace.taken_held, person_id) {
    prove every giver, other in run.task.rows {
      if run.trace.taken_held[giver] == :person(person_id) { group.has(other) }
    } by {
      prove run.is_met_again(giver, second.holds_kept[run.place_of(giver)])
    }
  } else {
    prove run.was_held(at) and run.is_met_again(at, second.holds_kept[run.place_of(at)])
    shows_standing_email(run.task, run.now, run.trace, run.after, person_id)
    everyone_stands_as_shown(run, second, person_id)
    prove moves(run.second(), second.holds_kept, second.taken_held, person_id)
    prove every place, other in run.again {
      if second.holds_kept[place] == :person(person_id)
          and takes_email(run.second(), other, second.holds_kept[place]) {
        run.trace.holds_kept[run.origin_of(place)] == :person(person_id)
          and takes_email(run.task, run.task.rows[run.origin_of(place)], :person(person_id))
      }
    }
  }
}

proof fn let_through_was_free(run: Repeat, second: Trace, group: List<Entry>) {
  require run.is_traced_by(second), run.are_let_through(second, group)
  claim every at, row in run.task.rows {
    if group.has(row) { run.trace.taken_held[at] == run.trace.holds_kept[at] }
  }

  prove every at, row in run.task.rows {
    every person_id: Int {
      if group.has(row)
          and takes_email(run.task, row, run.trace.holds_kept[at])
          and standing_email(run.task, run.trace.holds_kept, person_id) == row.email {
        any giver, other in run.task.rows {
          group.has(other)
            and run.trace.holds_kept.get(giver) == :person(person_id)
            and takes_email(run.task, other, :person(person_id))
        }
      }
    }
  } by {
    email_was_given_up(run, second, group, at, person_id)
  }

  prove is_free(run.task, run.trace.holds_kept, group)
}

// A row that was held is held for the same people, and any other goes to whoever already has it.
spec fn Repeat.ends_alike(self, at: Int, found: Match) -> Bool {
  if @was_held(at) {
    return @trace.taken_held.get(at) is some(earlier) and differ_only_in_doubt(earlier, found)
  }

  found is :person(person_id)
    and @after.people.get(person_id) is some(later)
    and current_entry(later, @task.roster) == @task.rows.get(at)
}

proof fn row_ends_alike(run: Repeat, second: Trace, at: Int, place: Int) {
  require run.is_traced_by(second), 0 <= at < run.task.rows.size, 0 <= place < run.again.size
  require run.again[place] == run.task.rows[at]
  claim run.ends_alike(at, second.taken_held[place])
  claim if run.was_held(at) and second.holds_kept[place] == run.trace.holds_kept[at] {
    second.taken_held[place] == run.trace.taken_held[at]
  }

  spec group = run.again.filter(row => any i, same in run.again {
    same == row and second.taken_held.get(i) == second.holds_kept.get(i)
  })

  let_through_was_free(run, second, group)
  prove run.is_met_again(at, second.holds_kept[place])
  prove (second.taken_held[place] == second.holds_kept[place]) == group.has(run.task.rows[at])
}

// ## A hidden match's doubt

// Whoever stood in a held row's way still does, unless they've moved to another email.
proof fn same_people_stand(run: Repeat, second: Trace, at: Int, person_id: Int) {
  require run.is_traced_by(second), run.was_held(at)

  spec email = run.task.rows[at].email
  claim (standing_email(run.second(), second.holds_kept, person_id) == email)
    == (standing_email(run.task, run.trace.holds_kept, person_id) == email
      and not moves(run.task, run.trace.holds_kept, run.trace.taken_held, person_id))

  if run.after.people.has(person_id) {
    everyone_stands_as_shown(run, second, person_id)
    if run.task.people.has(person_id)
        and not moves(run.task, run.trace.holds_kept, run.trace.taken_held, person_id) {
      shows_standing_email(run.task, run.now, run.trace, run.after, person_id)
    } else {
      email_is_standing_or_taken(run.task, run.now, run.trace, run.after, person_id)
      prove are_distinct(run.task.rows) and not run.task.is_decided(run.task.rows[at])
    }
  }
}

proof fn giver_gives_again(run: Repeat, second: Trace, group: [Entry], person_id: Int) {
  require run.is_matched_by(second), has_giver(run.task, run.trace.matched, group, person_id)
  require not moves(run.task, run.trace.holds_kept, run.trace.taken_held, person_id)
  claim has_giver(run.second(), second.matched, group, person_id)

  prove every giver, other in run.task.rows {
    if group.has(other)
        and run.trace.matched.get(giver) == :person(person_id)
        and takes_email(run.task, other, :person(person_id)) {
      has_giver(run.second(), second.matched, group, person_id)
    }
  }
}

proof fn group_passes_again(run: Repeat, second: Trace, group: [Entry]) {
  require run.is_traced_by(second), run.is_matched_by(second)
  require could_pass(run.task, run.trace.matched, run.trace.holds_kept, group)
  claim could_pass(run.second(), second.matched, second.holds_kept, group)

  prove every place, row in run.again {
    every person_id: Int {
      if group.has(row)
          and second.matched[place] is :person(_)
          and takes_email(run.second(), row, second.matched[place])
          and standing_email(run.second(), second.holds_kept, person_id) == row.email {
        has_giver(run.second(), second.matched, group, person_id)
      }
    }
  } by {
    same_people_stand(run, second, run.origin_of(place), person_id)
    giver_gives_again(run, second, group, person_id)
  }
}

// `wider` has the group's rows, and all that were applied.
spec fn Repeat.is_widened(self, group: [Entry], wider: [Entry]) -> Bool {
  every at, row in @task.rows { wider.has(row) == (group.has(row) or not @was_held(at)) }
}

proof fn giver_gave_before(
  run: Repeat,
  second: Trace,
  group: [Entry],
  wider: [Entry],
  person_id: Int,
) {
  require run.is_matched_by(second), run.is_widened(group, wider)
  require moves(run.task, run.trace.holds_kept, run.trace.taken_held, person_id)
    or has_giver(run.second(), second.matched, group, person_id)
  claim has_giver(run.task, run.trace.matched, wider, person_id)
}

proof fn group_passed_before(run: Repeat, second: Trace, group: [Entry], wider: [Entry]) {
  require run.is_traced_by(second), run.is_matched_by(second), run.is_widened(group, wider)
  require could_pass(run.second(), second.matched, second.holds_kept, group)
  claim could_pass(run.task, run.trace.matched, run.trace.holds_kept, wider)

  prove every at, row in run.task.rows {
    every person_id: Int {
      if wider.has(row)
          and run.trace.matched.get(at) is some(found)
          and found is :person(_)
          and takes_email(run.task, row, found)
          and standing_email(run.task, run.trace.holds_kept, person_id) == row.email {
        has_giver(run.task, run.trace.matched, wider, person_id)
      }
    }
  } by {
    if not moves(run.task, run.trace.holds_kept, run.trace.taken_held, person_id) {
      prove run.was_held(at) and run.is_matched_again(at, second.matched[run.place_of(at)])
      same_people_stand(run, second, at, person_id)
      prove has_giver(run.second(), second.matched, group, person_id)
    }

    giver_gave_before(run, second, group, wider, person_id)
  }
}

proof fn row_passed_before(run: Repeat, second: Trace, group: List<Entry>, at: Int) {
  require run.is_traced_by(second), run.is_matched_by(second), 0 <= at < run.task.rows.size
  require could_pass(run.second(), second.matched, second.holds_kept, group),
    group.has(run.task.rows[at])
  claim would_pass(run.task, run.trace.matched, run.trace.holds_kept, run.task.rows[at])

  spec wider = run.task.rows.filter(
    row => group.has(row) or any i, same in run.task.rows { same == row and not run.was_held(i) }
  )
  prove are_distinct(run.task.rows) and run.is_widened(group, wider)
  group_passed_before(run, second, group, wider)
}

proof fn same_rows_would_pass(run: Repeat, second: Trace, at: Int) {
  require run.is_traced_by(second), run.is_matched_by(second), 0 <= at < run.task.rows.size

  spec row = run.task.rows[at]
  spec passed = would_pass(run.task, run.trace.matched, run.trace.holds_kept, row)
  spec passes = would_pass(run.second(), second.matched, second.holds_kept, row)
  claim passes == passed

  prove every group: List<Entry> {
    if could_pass(run.task, run.trace.matched, run.trace.holds_kept, group) and group.has(row) {
      passes
    }
  } by {
    group_passes_again(run, second, group)
  }

  prove every group: List<Entry> {
    if could_pass(run.second(), second.matched, second.holds_kept, group) and group.has(row) {
      passed
    }
  } by {
    row_passed_before(run, second, group, at)
  }
}

proof fn row_has_the_same_doubt(run: Repeat, second: Trace, at: Int, place: Int) {
  require run.is_traced_by(second), run.is_matched_by(second), run.was_held(at)
  require 0 <= place < run.again.size, run.again[place] == run.task.rows[at]
  claim second.holds_kept[place] == run.trace.holds_kept[at]

  prove run.is_matched_again(at, second.matched[place])
  prove only_holds_more(run.task, run.trace.matched, run.trace.holds_kept)

  if run.trace.matched[at] is :newcomer {
    hold_lasts_again(run, second, at, place)
  } else if run.trace.matched[at] is :person(id) and is_hidden(run.task, run.task.rows[at], id) {
    same_rows_would_pass(run, second, at)
    hidden_row_is_held(run.task, run.trace, at, id)
    hidden_row_is_held(run.second(), second, place, id)
  }
}

// ## The second plan

proof fn nobody_changes(run: Repeat, second: Trace, later: Moment, person_id: Int) {
  require run.is_traced_by(second), run.after.people.has(person_id)

  spec person = run.after.people[person_id]
  claim listing_after(run.second(), second.taken_held, later, person_id)
    == listing_in(person, run.task.roster)

  if second.taken_held.find_where(found => is_about(found, person_id)) is some(place) {
    row_ends_alike(run, second, run.origin_of(place), place)
  } else if current_entry(person, run.task.roster) is not none {
    listed_person_has_a_row(run, second, person_id)
  }
}

proof fn same_rows_wait(run: Repeat, second: Trace, hold: Hold) {
  require run.is_traced_by(second), run.is_matched_by(second)
  claim is_waiting(run.second(), second.taken_held, hold) == run.after.held.has(hold)

  prove every at, row in run.task.rows {
    is_hold_for(row, run.trace.taken_held[at], hold)
      == is_hold_for(run.again[run.place_of(at)], second.taken_held[run.place_of(at)], hold)
  } by {
    row_ends_alike(run, second, at, run.place_of(at))
    if run.was_held(at) { row_has_the_same_doubt(run, second, at, run.place_of(at)) }
  }
}

proof fn traced_repeat_is_empty(run: Repeat, second: Trace, later: Moment, planned: Plan) {
  require run.is_valid(),
    is_planned_by(run.second(), later, planned, second),
    second.held == run.after.held
  claim is_empty(planned)

  repeat_is_traced(run, second)
  prove every place in 0..run.again.size { second.taken_held[place] is not :newcomer } by {
    row_ends_alike(run, second, run.origin_of(place), place)
  }

  prove every hold: Hold {
    is_waiting(run.second(), second.taken_held, hold) == run.after.held.has(hold)
  } by {
    same_rows_wait(run, second, hold)
  }

  if planned.newcomers.first() is some(entry) { prove not planned.newcomers.has(entry) }
  if planned.opened_holds.first() is some(hold) { prove not planned.opened_holds.has(hold) }
  if planned.closed_holds.first() is some(id) { prove not planned.closed_holds.has(id) }
  if planned.changes.first() is some(change) {
    prove is_right_change(run.second(), second.taken_held, later, change)
    nobody_changes(run, second, later, change.person_id)
  }
}

proof fn right_repeat_is_empty(
  task: Task,
  now: Moment,
  trace: Trace,
  after: Stored,
  again: List<Entry>,
  later: Moment,
  planned: Plan,
) {
  require is_outcome(task, now, trace, after), are_same_rows(task.rows, again)
  require is_right_plan(repeat_of(task, after, again), after.held, later, planned)
  claim is_empty(planned)

  spec run = Repeat { task, now, trace, after, again }
  outcome_has_unique_ids(task, now, trace, after)
  prove every second: Trace {
    if is_planned_by(run.second(), later, planned, second) and second.held == after.held {
      is_empty(planned)
    }
  } by {
    traced_repeat_is_empty(run, second, later, planned)
  }
}
