// Steps toward the claims about hidden matches, and about holds that last.
part of plans

// A hold only lasts in place of a newcomer, and nobody has been matched to its candidates.
spec fn only_holds_newcomers(task: Task, matches: [Match], kept: [Match]) -> Bool {
  matches.size == task.rows.size and kept.size == task.rows.size and every at, row in task.rows {
    kept[at] == matches[at]
      or (matches[at] is :newcomer
        and not task.is_decided(row)
        and kept[at] is :held(_, candidates)
        and not candidates.is_empty()
        and every id: Int {
          if candidates.has(id) { task.people.has(id) and not matches.has(:person(id)) }
        })
  }
}

proof fn kept_rows_were_new(task: Task, held: [Hold], matches: [Match], kept: [Match]) {
  require keeps_holds(task, held, matches, kept)
  claim only_holds_newcomers(task, matches, kept)
}

proof fn whole_hold_lasts(
  task: Task,
  held: [Hold],
  matches: [Match],
  kept: [Match],
  at: Int,
  hold: Hold,
) {
  require keeps_holds(task, held, matches, kept), held.has(hold), not hold.candidates.is_empty()
  require task.decision is none, task.rows.get(at) == hold.entry, matches.get(at) == :newcomer
  require every id in hold.candidates { task.people.has(id) and not matches.has(:person(id)) }
  claim kept.get(at) is some(found) and is_hold_for(hold.entry, found, hold)
}

proof fn hidden_row_is_held(task: Task, trace: Trace, at: Int, person_id: Int) {
  require holds_doubtful_rows(task, trace), 0 <= at < task.rows.size
  require trace.plain.get(at) == :person(person_id), is_hidden(task, task.rows[at], person_id)

  spec passes = would_pass(task, trace.plain, trace.first, task.rows[at])
  claim trace.first.get(at) is some(:held(doubt, _))
    and doubt == if passes { :hidden_match } else { :email_taken }
}

// A row that names someone is matched to them.
spec fn follow_names(task: Task, matches: [Match]) -> Bool {
  fit_together(task, matches) and every at, row in task.rows {
    every person_id: Int {
      if task.names(row, person_id) { matches.get(at) == :person(person_id) }
    }
  }
}

proof fn kept_holds_fit(task: Task, held: [Hold], matches: [Match], kept: [Match]) {
  require task.is_valid(), follow_names(task, matches), keeps_holds(task, held, matches, kept)
  claim fit_together(task, kept)
}

proof fn hidden_matches_fit(task: Task, plain: [Match], wary: [Match]) {
  require task.is_valid(), follow_names(task, plain), holds_hidden_matches(task, plain, wary)
  claim follow_names(task, wary)
}

// What most proofs need to know of `holds_doubtful_rows`.
spec fn only_holds_more(task: Task, plain: [Match], first: [Match]) -> Bool {
  plain.size == task.rows.size and first.size == task.rows.size and every at, row in task.rows {
    if plain[at] is :person(person_id) and is_hidden(task, row, person_id) {
      first[at] is :held(_, candidates) and candidates == [person_id]
    } else {
      first[at] == plain[at]
        or (plain[at] is :newcomer and not task.is_decided(row) and first[at] is :held(_, _))
    }
  }
}

proof fn doubtful_matches_fit(task: Task, trace: Trace) {
  require task.is_valid(), are_right_matches(task, trace.plain), holds_doubtful_rows(task, trace)
  claim fit_together(task, trace.first) and only_holds_more(task, trace.plain, trace.first)

  right_matches_fit(task, trace.plain)
  hidden_matches_fit(task, trace.plain, trace.wary)
  kept_rows_were_new(task, trace.held, trace.wary, trace.first)
}

// ## Trying a snapshot without holding its hidden matches

spec fn is_alike(task: Task, plain: [Match], first: [Match], tried: [Match]) -> Bool {
  only_holds_newcomers(task, plain, tried) and every person_id: Int {
    standing_email(task, tried, person_id) == standing_email(task, first, person_id)
  }
}

proof fn candidate_is_kept_in_both(
  task: Task,
  held: [Hold],
  matches: [Match],
  kept: [Match],
  others: [Match],
  others_kept: [Match],
  at: Int,
  person_id: Int,
) {
  require keeps_holds(task, held, matches, kept), keeps_holds(task, held, others, others_kept)
  claim if kept.get(at) is some(found)
      and is_about(found, person_id)
      and matches.get(at) == :newcomer
      and others.get(at) == :newcomer
      and not others.has(:person(person_id)) {
    others_kept.get(at) is some(other) and is_about(other, person_id)
  }
}

proof fn trial_is_alike(
  task: Task,
  held: [Hold],
  plain: [Match],
  wary: [Match],
  first: [Match],
  tried: [Match],
) {
  require task.is_valid(), follow_names(task, plain), holds_hidden_matches(task, plain, wary)
  require keeps_holds(task, held, wary, first), keeps_holds(task, held, plain, tried)
  claim is_alike(task, plain, first, tried)

  kept_holds_fit(task, held, wary, first)
  kept_rows_were_new(task, held, plain, tried)
  kept_rows_were_new(task, held, wary, first)
  prove every person_id: Int {
    standing_email(task, tried, person_id) == standing_email(task, first, person_id)
  } by {
    if plain.find_where(found => is_about(found, person_id)) is some(at) {
      standing_email_by_row(task, tried, at, person_id)
      standing_email_by_row(task, first, at, person_id)
    } else if tried.find_where(found => is_about(found, person_id)) is some(at) {
      candidate_is_kept_in_both(task, held, plain, tried, wary, first, at, person_id)
      standing_email_by_row(task, first, at, person_id)
    } else if first.find_where(found => is_about(found, person_id)) is some(at) {
      candidate_is_kept_in_both(task, held, wary, first, plain, tried, at, person_id)
    }
  }
}

proof fn group_passes(task: Task, plain: [Match], first: [Match], group: List<Entry>, row: Entry) {
  require could_pass(task, plain, first, group), group.has(row)
  claim would_pass(task, plain, first, row)
}

proof fn passing_row_is_let_through(
  task: Task,
  plain: [Match],
  first: [Match],
  tried: [Match],
  otherwise: [Match],
  group: List<Entry>,
  at: Int,
) {
  require are_distinct(task.rows),
    is_alike(task, plain, first, tried),
    holds_no_free_row(task, tried, otherwise)
  require could_pass(task, plain, first, group),
    0 <= at < task.rows.size,
    group.has(task.rows[at]),
    plain[at] is :person(_)
  claim otherwise.get(at) == tried[at]

  spec matched = task.rows.filter(
    row => group.has(row)
      and any i, same in task.rows { same == row and plain.get(i) is some(:person(_)) }
  )
  prove every i, row in task.rows {
    matched.has(row) == (group.has(row) and plain[i] is :person(_))
  }

  prove is_free(task, tried, matched)
}

proof fn trial_tells(
  task: Task,
  plain: [Match],
  first: [Match],
  tried: [Match],
  otherwise: [Match],
  at: Int,
) {
  require are_distinct(task.rows),
    is_alike(task, plain, first, tried),
    holds_taken_emails(task, tried, otherwise)
  require 0 <= at < task.rows.size, plain[at] is :person(_)
  claim would_pass(task, plain, first, task.rows[at]) == (otherwise[at] is not :held(_, _))

  if otherwise[at] is :held(_, _) {
    prove every group: List<Entry> {
      if could_pass(task, plain, first, group) and group.has(task.rows[at]) {
        otherwise[at] == tried[at]
      }
    } by {
      passing_row_is_let_through(task, plain, first, tried, otherwise, group, at)
    }
  } else {
    spec group = task.rows.filter(row => any i, same in task.rows {
      same == row and otherwise.get(i) == tried.get(i)
    })

    prove every i, row in task.rows { group.has(row) == (otherwise[i] == tried[i]) }
    group_passes(task, plain, first, group, task.rows[at])
  }
}
