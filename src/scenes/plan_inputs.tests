// What's read for a plan and what isn't, and how the plan is saved.
import json
import random
import sql
import server/db
import server/scenarios { wait }
import server/test_db
import /src/access
import /src/directory
import /src/main { with_rows_from, with_server }
import /src/matching
import /src/people
import /src/plans
import /src/sources { Roster }
import ./helpers/calls { profile, upload }
import ./helpers/history { History }

with main

// Reads everyone, or just those whom some rows concern.
fn read_stored(roster: Roster, rows: List<people.Entry>? = none) -> plans.Stored {
  with db.Pool = db.new_pool(), db.Db = test_db.of_scene() {
    db.snapshot(tx => {
      held = directory.held_rows(edit tx, roster)
      found = if rows is some(sent) {
        directory.concerned(edit tx, roster, held, sent).outlined
      } else {
        directory.find_without_edits(edit tx, tx.all<Int>("select id from {access.persons()}"))
      }

      plans.Stored { people: found, held }
    })
  }
}

// plans/promises.stet supposes that what's stored is valid, that everyone whom a snapshot concerns
// is read, and that a plan is saved as it says.
test "the database saves a plan as the proofs suppose" {
  var steps = List<(matching.Task, plans.Stored, Moment, plans.Stored)>()
  with_server(() => {
    var history = History { rng: random.new(2) }
    for step in 0..120 {
      history.is_roomy = step >= 60
      roster = history.one_of(Roster.all)
      rows = history.snapshot(roster)
      entries = json.decode<List<people.Entry>>(json.encode(rows))
      (before, seen) = (read_stored(roster), read_stored(roster, entries))
      wait(1s)
      _ = upload(roster.name, rows)
      task = matching.Task { people: before.people, roster, rows: entries, decision: none }
      after = read_stored(roster)

      // The time only shows in whoever was dropped.
      now = after.people.filter_map((_, person) => person.listing(roster)?.dropped_at).max()
        else Moment.epoch()
      steps.push((task, seen, now, after))
    }
  })

  expect steps.size == 120
  claim every step in steps { plans.leads_to(step.0, step.1, step.2, step.3) }
}

// ## Leavers whom nothing concerns

// Each list has dropped someone whose groups have a null, so any request that reads them fails.
const unreadable_leavers: Sql = """
  insert into upload (source, created, updated, deactivated, reactivated)
    select name, 0, 0, 1, 0 from source;
  insert into person (first_source) select source from upload;
  insert into listing (person_id, source, source_id, name, email, groups, dropped_at, opened_in)
    select id, source, 'gone', 'Ann', 'gone@example.com', array[null], now(), id from upload
  """

test "no upload, decision or reversal reads a leaver whom it doesn't concern" {
  set_time_limit(120s)
  var history = History { rng: random.new(3), is_roomy: each(false, true) }
  with_rows_from(:current, [unreadable_leavers], () => {
    expect profile(1).status() == 500 and profile(2).status() == 500
    for _ in 0..80 {
      wait(1s)
      roster = history.one_of(Roster.all)
      match history.rng.below(8) {
        0 | 1 => history.decide()
        2 => history.reverse_latest(roster)
        else => history.upload(roster)
      }
    }

    expect history.seen.has("matched")
  })
}

// ## The other list's values

// Meanwhile each of the list's rows has a null among its groups, so any request that reads one
// fails.
fn with_unreadable_groups(roster: Roster, scene: fn()) {
  rows = access.listings_of(roster).where("closed_in is null")
  execute("update {rows} set groups = array_append(groups, null)")
  scene()
  execute("update {rows} set groups = array_remove(groups, null)")
}

fn execute(statement: sql.Statement) {
  with db.Pool = db.new_pool(), db.Db = test_db.of_scene() { _ = db.execute(statement) }
}

// What isn't read can't make a request fail, however much of it there is.
test "no preview, upload, approval, decision or reversal reads the other list's details" {
  set_time_limit(120s)
  var history = History { rng: random.new(5) }, others_read = 0
  with_server(() => {
    for roster in Roster.all { history.set_limit(roster, 0) }
    for _ in 0..100 {
      wait(1s)
      roster = history.one_of(Roster.all)
      other = Roster.all[1 - Int(roster)]
      with_unreadable_groups(other, () => match history.rng.below(10) {
        0..=3 => history.upload(roster)
        4..=6 => history.approve(roster)
        7 | 8 => history.decide([roster])
        else => history.reverse_latest(roster)
      })

      history.expect_agreement()
      history.expect_pending_agreement()
      rows = json.decode<List<people.Entry>>(json.encode(history.snapshot(roster)))
      for _, found in read_stored(roster, rows).people {
        entry = found.listing(other)?.entry else continue
        expect entry == people.Entry { id: "", name: entry.name, email: entry.email }
        others_read += 1
      }
    }
  })

  expect others_read > 0 and ["matched", "approval 200"].all(kind => history.seen.has(kind))
}
