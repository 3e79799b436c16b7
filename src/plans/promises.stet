// What's true of the directory after any upload or decision, if its plan is saved as `is_saved`
// says. That directory.save does so is only tested.
part of plans

// Everyone, and the rows of one list that are held.
pub data Stored { people: People, held: List<Hold> }

// Each change replaces a listing, each newcomer becomes one new person, and nothing else is
// touched.
spec fn is_saved(
  people: People,
  roster: Roster,
  held: [Hold],
  planned: Plan,
  after: Stored,
) -> Bool {
  opaque

  (every person_id, person in people {
    after.people.get(person_id) is some(later)
      and listing_in(later, other_list(roster)) == listing_in(person, other_list(roster))
      and (every change in planned.changes {
        if change.person_id == person_id { listing_in(later, roster) == change.listing }
      })
      and (listing_in(later, roster) == listing_in(person, roster)
        or any change in planned.changes { change.person_id == person_id })
  })
    and are_created(people, roster, planned.newcomers, after.people)
    and are_held_once(after.held)
    and every hold: Hold {
      after.held.has(hold)
        == (planned.opened_holds.has(hold)
          or (held.has(hold) and not planned.closed_holds.has(hold.entry.id)))
    }
}

spec fn are_created(people: People, roster: Roster, newcomers: [Entry], after: People) -> Bool {
  (every entry in newcomers {
    any person_id, person in after {
      not people.has(person_id) and current_entry(person, roster) == entry
    }
  })
    and every person_id, person in after {
      if not people.has(person_id) {
        listing_in(person, other_list(roster)) is none
          and current_entry(person, roster) is some(entry)
          and newcomers.has(entry)
          and every other_id, other in after {
            if not people.has(other_id) and current_entry(other, roster) == entry {
              other_id == person_id
            }
          }
      }
    }
}

spec fn are_held_once(held: [Hold]) -> Bool {
  every i in 0..held.size {
    every j in 0..held.size {
      if i != j { held[i] != held[j] }
    }
  }
}

// Planning the task, and saving that plan, leaves `after`.
pub spec fn leads_to(task: Task, held: List<Hold>, now: Moment, after: Stored) -> Bool {
  task.is_valid()
    and have_distinct_ids(held)
    and plan(task.people, task.roster, held, task.rows, now, task.decision) returns _
    and is_saved(
      task.people,
      task.roster,
      held,
      plan(task.people, task.roster, held, task.rows, now, task.decision),
      after,
    )
}

spec fn is_applied(after: Stored, roster: Roster, row: Entry) -> Bool {
  any _, person in after.people { current_entry(person, roster) == row }
}

// Each row is either applied or held, and nothing else is held. Whoever the list has afterward has
// a row that was applied, or may be a row that's held.
pub proof fn each_row_is_applied_or_held(task: Task, held: List<Hold>, now: Moment, after: Stored) {
  require leads_to(task, held, now, after)
  claim keeps_each_row(task, after)

  has_a_trace(task, held, now, after)
  prove every trace: Trace {
    if is_outcome(task, now, trace, after) { keeps_each_row(task, after) }
  } by {
    rows_are_kept(task, now, trace, after)
  }
}

spec fn keeps_each_row(task: Task, after: Stored) -> Bool {
  (every row in task.rows {
    is_applied(after, task.roster, row) != any hold in after.held { hold.entry == row }
  })
    and (every hold in after.held { task.rows.has(hold.entry) })
    and every person_id, person in after.people {
      if current_entry(person, task.roster) is some(entry) {
        task.rows.has(entry) or any hold in after.held { hold.candidates.has(person_id) }
      }
    }
}

// No plan gives one id to two people or to two holds, which the database would refuse.
pub proof fn ids_stay_unique(task: Task, held: List<Hold>, now: Moment, after: Stored) {
  require leads_to(task, held, now, after)
  claim has_unique_ids(after.people, task.roster) and have_distinct_ids(after.held)

  has_a_trace(task, held, now, after)
  prove every trace: Trace {
    if is_outcome(task, now, trace, after) {
      has_unique_ids(after.people, task.roster) and have_distinct_ids(after.held)
    }
  } by {
    outcome_has_unique_ids(task, now, trace, after)
  }
}
