// What each stage leaves true of the matches. These are steps toward the claims on `plan` and its
// stages, and the other proofs use them too.
part of plans

// A hold only lasts in place of a newcomer, and nobody has been matched to its candidates.
spec fn only_holds_newcomers(task: Task, matches: [Match], kept: [Match]) -> Bool {
  matches.size == task.rows.size and kept.size == task.rows.size and every at, row in task.rows {
    kept[at] == matches[at]
      or (matches[at] is :newcomer
        and not task.is_decided(row)
        and kept[at] is :held(_, candidates)
        and not candidates.is_empty()
        and every id: Int {
          if candidates.has(id) { task.people.has(id) and not matches.has(:person(id)) }
        })
  }
}

proof fn kept_rows_were_new(task: Task, held: [Hold], matches: [Match], kept: [Match]) {
  require keeps_holds(task, held, matches, kept)
  claim only_holds_newcomers(task, matches, kept)
}

proof fn whole_hold_lasts(
  task: Task,
  held: [Hold],
  matches: [Match],
  kept: [Match],
  at: Int,
  hold: Hold,
) {
  require keeps_holds(task, held, matches, kept), held.has(hold), not hold.candidates.is_empty()
  require task.decision is none, task.rows.get(at) == hold.entry, matches.get(at) == :newcomer
  require every id in hold.candidates { task.people.has(id) and not matches.has(:person(id)) }
  claim kept.get(at) is some(found) and is_hold_for(hold.entry, found, hold)
}

proof fn hidden_row_is_held(task: Task, trace: Trace, at: Int, person_id: Int) {
  require holds_doubtful_rows(task, trace), 0 <= at < task.rows.size
  require trace.matched.get(at) == :person(person_id), is_hidden(task, task.rows[at], person_id)

  spec passes = would_pass(task, trace.matched, trace.holds_kept, task.rows[at])
  claim trace.holds_kept.get(at) is some(:held(doubt, _))
    and doubt == if passes { :hidden_match } else { :email_taken }
}

// A row that names someone is matched to them.
spec fn follow_names(task: Task, matches: [Match]) -> Bool {
  fit_together(task, matches) and every at, row in task.rows {
    every person_id: Int {
      if task.names(row, person_id) { matches.get(at) == :person(person_id) }
    }
  }
}

proof fn right_matches_fit(task: Task, matched: [Match]) {
  require task.is_valid(), are_right_matches(task, matched)
  claim follow_names(task, matched)
}

proof fn kept_holds_fit(task: Task, held: [Hold], matches: [Match], kept: [Match]) {
  require task.is_valid(), follow_names(task, matches), keeps_holds(task, held, matches, kept)
  claim fit_together(task, kept)
}

proof fn hidden_matches_fit(task: Task, matched: [Match], hidden_held: [Match]) {
  require task.is_valid(),
    follow_names(task, matched),
    holds_hidden_matches(task, matched, hidden_held)
  claim follow_names(task, hidden_held)
}

// What most proofs need to know of `holds_doubtful_rows`.
spec fn only_holds_more(task: Task, matched: [Match], holds_kept: [Match]) -> Bool {
  matched.size == task.rows.size
    and holds_kept.size == task.rows.size
    and every at, row in task.rows {
      if matched[at] is :person(person_id) and is_hidden(task, row, person_id) {
        holds_kept[at] is :held(_, candidates) and candidates == [person_id]
      } else {
        holds_kept[at] == matched[at]
          or (matched[at] is :newcomer
            and not task.is_decided(row)
            and holds_kept[at] is :held(_, _))
      }
    }
}

proof fn doubtful_matches_fit(task: Task, trace: Trace) {
  require task.is_valid(), are_right_matches(task, trace.matched), holds_doubtful_rows(task, trace)
  claim fit_together(task, trace.holds_kept)
    and only_holds_more(task, trace.matched, trace.holds_kept)

  right_matches_fit(task, trace.matched)
  hidden_matches_fit(task, trace.matched, trace.hidden_held)
  kept_rows_were_new(task, trace.held, trace.hidden_held, trace.holds_kept)
}

proof fn held_matches_fit(task: Task, trace: Trace) {
  require task.is_valid(), are_settled(task, trace)
  claim fit_together(task, trace.taken_held)

  doubtful_matches_fit(task, trace)
}

// Any row that's about someone tells their standing email.
proof fn standing_email_by_row(task: Task, holds_kept: [Match], at: Int, person_id: Int) {
  require task.is_valid(),
    fit_together(task, holds_kept),
    0 <= at < holds_kept.size,
    is_about(holds_kept[at], person_id)
  claim task.people.get(person_id) is some(person)
    and standing_email(task, holds_kept, person_id)
      == if task.is_decided(task.rows[at]) {
        email_with(person, task.roster, task.rows[at].email)
      } else {
        active_email(person)
      }
}

// ## The second stage's trial, in which no hidden match is held

spec fn is_alike(task: Task, matched: [Match], holds_kept: [Match], trial_kept: [Match]) -> Bool {
  only_holds_newcomers(task, matched, trial_kept) and every person_id: Int {
    standing_email(task, trial_kept, person_id) == standing_email(task, holds_kept, person_id)
  }
}

proof fn candidate_is_kept_in_both(
  task: Task,
  held: [Hold],
  matches: [Match],
  kept: [Match],
  others: [Match],
  others_kept: [Match],
  at: Int,
  person_id: Int,
) {
  require keeps_holds(task, held, matches, kept), keeps_holds(task, held, others, others_kept)
  claim if kept.get(at) is some(found)
      and is_about(found, person_id)
      and matches.get(at) == :newcomer
      and others.get(at) == :newcomer
      and not others.has(:person(person_id)) {
    others_kept.get(at) is some(other) and is_about(other, person_id)
  }
}

proof fn trial_is_alike(
  task: Task,
  held: [Hold],
  matched: [Match],
  hidden_held: [Match],
  holds_kept: [Match],
  trial_kept: [Match],
) {
  require task.is_valid(),
    follow_names(task, matched),
    holds_hidden_matches(task, matched, hidden_held)
  require keeps_holds(task, held, hidden_held, holds_kept),
    keeps_holds(task, held, matched, trial_kept)
  claim is_alike(task, matched, holds_kept, trial_kept)

  kept_holds_fit(task, held, hidden_held, holds_kept)
  kept_rows_were_new(task, held, matched, trial_kept)
  kept_rows_were_new(task, held, hidden_held, holds_kept)
  prove every person_id: Int {
    standing_email(task, trial_kept, person_id) == standing_email(task, holds_kept, person_id)
  } by {
    if matched.find_where(found => is_about(found, person_id)) is some(at) {
      standing_email_by_row(task, trial_kept, at, person_id)
      standing_email_by_row(task, holds_kept, at, person_id)
    } else if trial_kept.find_where(found => is_about(found, person_id)) is some(at) {
      candidate_is_kept_in_both(
        task, held, matched, trial_kept, hidden_held, holds_kept, at, person_id,
      )
      standing_email_by_row(task, holds_kept, at, person_id)
    } else if holds_kept.find_where(found => is_about(found, person_id)) is some(at) {
      candidate_is_kept_in_both(
        task, held, hidden_held, holds_kept, matched, trial_kept, at, person_id,
      )
    }
  }
}

proof fn group_passes(
  task: Task,
  matched: [Match],
  holds_kept: [Match],
  group: List<Entry>,
  row: Entry,
) {
  require could_pass(task, matched, holds_kept, group), group.has(row)
  claim would_pass(task, matched, holds_kept, row)
}

proof fn passing_row_is_let_through(
  task: Task,
  matched: [Match],
  holds_kept: [Match],
  trial_kept: [Match],
  trial_taken: [Match],
  group: List<Entry>,
  at: Int,
) {
  require are_distinct(task.rows),
    is_alike(task, matched, holds_kept, trial_kept),
    holds_no_free_row(task, trial_kept, trial_taken)
  require could_pass(task, matched, holds_kept, group),
    0 <= at < task.rows.size,
    group.has(task.rows[at]),
    matched[at] is :person(_)
  claim trial_taken.get(at) == trial_kept[at]

  spec with_people = task.rows.filter(
    row => group.has(row)
      and any i, same in task.rows { same == row and matched.get(i) is some(:person(_)) }
  )
  prove every i, row in task.rows {
    with_people.has(row) == (group.has(row) and matched[i] is :person(_))
  }

  prove is_free(task, trial_kept, with_people)
}

proof fn trial_tells(
  task: Task,
  matched: [Match],
  holds_kept: [Match],
  trial_kept: [Match],
  trial_taken: [Match],
  at: Int,
) {
  require are_distinct(task.rows),
    is_alike(task, matched, holds_kept, trial_kept),
    holds_taken_emails(task, trial_kept, trial_taken)
  require 0 <= at < task.rows.size, matched[at] is :person(_)
  claim would_pass(task, matched, holds_kept, task.rows[at]) == (trial_taken[at] is not :held(_, _))

  if trial_taken[at] is :held(_, _) {
    prove every group: List<Entry> {
      if could_pass(task, matched, holds_kept, group) and group.has(task.rows[at]) {
        trial_taken[at] == trial_kept[at]
      }
    } by {
      passing_row_is_let_through(task, matched, holds_kept, trial_kept, trial_taken, group, at)
    }
  } else {
    spec group = task.rows.filter(row => any i, same in task.rows {
      same == row and trial_taken.get(i) == trial_kept.get(i)
    })

    prove every i, row in task.rows { group.has(row) == (trial_taken[i] == trial_kept[i]) }
    group_passes(task, matched, holds_kept, group, task.rows[at])
  }
}
