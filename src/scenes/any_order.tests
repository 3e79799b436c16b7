// Uploads, approvals, decisions, own edits and reversals come in any order.
import random
import server/scenarios { Reply, wait }
import server/test_db
import /src/main { with_server }
import /src/model { Row }
import /src/sources { Roster }
import ./helpers/calls {
  admin, everything_shown, ids_at, match_hold, report_of_upload, reverse_upload, send, upload,
}
import ./helpers/history { History }

with main

// ## Repeats and reversals

type Few = one | two | three
data Drawn { id: Few, email: Few, has_other_name: Bool }
type DrawnRows = List<Drawn> where it.size <= 3
type Action = send(Roster, DrawnRows) | match_first_hold(Few) | create_from_first_hold
type Actions = List<Action> where it.size <= 8

fn rows_from(drawn: [Drawn]) -> List<Row> {
  var rows = List<Row>()
  for each_row in drawn {
    (id, email) = (each_row.id.name, "{each_row.email.name}@example.com")
    if rows.any(row => row.id == id or row.email == email) { continue }
    rows.push(Row {
      id,
      email,
      name: if each_row.has_other_name { "Bo" } else { "Ann" },
      groups: [copy id],
    })
  }

  rows
}

fn open_rows_of(source: Str) -> List<List<Text?>> {
  rows = test_db.rows("select source, * from listing where closed_in is null order by person_id")
    + test_db.rows("select source, * from hold where closed_in is null order by id")
  rows.filter(row => row[0] == source)
}

test "each upload can be repeated, and reversals take each list back through its history" (
  actions: Actions,
) {
  set_time_limit(120s)
  with_server(() => {
    var history = List<(Text, Int, List<List<Text?>>)>()
    for action in actions {
      match action {
        :send(roster, drawn) => {
          before = open_rows_of(roster.name)
          reply = upload(roster.name, rows_from(drawn))
          if reply.json_at("upload_id") != "null" {
            history.push((roster.name, reply.int_at("upload_id"), before))
          }

          expect upload(roster.name, rows_from(drawn)).json_at("upload_id") == "null"
        }
        :match_first_hold(who) => if ids_at("/holds").first() is some(id) {
          expect_decided(match_hold(id, Int(who) + 1))
        }
        :create_from_first_hold => if ids_at("/holds").first() is some(id) {
          expect_decided(admin().post("/holds/{id}/create", ""))
        }
      }
    }

    for (source, other) in [("personnel", "contractor"), ("contractor", "personnel")] {
      others_rows = open_rows_of(other)
      for (uploaded_to, id, before) in reverse history {
        if uploaded_to != source { continue }
        expect reverse_upload(source, id).status() == 200
        expect open_rows_of(source) == before and open_rows_of(other) == others_rows
      }
    }

    expect everything_shown() == ["[]", "[]", "[]", "[]"]
  })
}

fn expect_decided(reply: Reply) {
  expect reply.status() == 200
    or reply.text_at("code") is "no_such_person" | "id_is_anothers" | "person_has_a_row"
}

// ## Long histories, against a plain model

// Returns the kinds of thing that happened.
fn play_history(seed: u64, steps: Int, is_roomy: Bool = false) -> Set<Text> {
  var history = History { rng: random.new(seed), is_roomy }
  for _ in 0..steps {
    wait(1s)
    roster = history.one_of(Roster.all)
    match history.rng.below(10) {
      0..=4 => history.upload(roster)
      5 | 6 => history.decide()
      7 | 8 => history.edit_own()
      else => history.reverse_some(roster)
    }

    history.expect_agreement()
  }

  history.seen
}

test "the server agrees with a plain model, over histories of 50 steps" (seed: u64) {
  set_time_limit(120s)
  with_server(() => _ = play_history(seed, 50))
}

test "the server agrees with a plain model, over a long history that has every outcome" {
  set_time_limit(120s)
  with_server(() => {
    expect play_history(3, 400).keys().sorted() == [
      "created",
      "created safely",
      "deactivated dropped",
      "edit 200",
      "edit 403",
      "email_taken",
      "former_email",
      "held replaced",
      "held safely",
      "id_is_anothers",
      "manager from contractor",
      "manager from personnel",
      "manager left",
      "matched",
      "name_differs",
      "no_such_person",
      "person_has_a_row",
      "reactivated replaced",
      "reactivated safely",
      "several_people",
      "several_rows",
      "updated dropped",
      "updated replaced",
      "updated safely",
    ]
  })
}

test "the server agrees with a plain model, over histories in which emails fall out of use" {
  set_time_limit(120s)
  with_server(() => _ = play_history(u64(each(0..10)), 80, is_roomy: true))
}

// The same, with limits. Returns the kinds of thing that happened.
fn play_braked_history(seed: u64, steps: Int) -> Set<Text> {
  var history = History { rng: random.new(seed) }
  for _ in 0..steps {
    wait(1s)
    roster = history.one_of(Roster.all)
    match history.rng.below(16) {
      0..=6 => history.upload(roster)
      7..=9 => history.approve(roster)
      10 | 11 => history.decide()
      12 | 13 => {
        limit = history.one_of([0, 0, 1, 2])
        history.set_limit(roster, limit)
      }
      14 => history.reverse_some(roster)
      else => history.discard_pending(roster)
    }

    history.expect_agreement()
    history.expect_pending_agreement()
  }

  for (roster, id, report) in history.reports { expect report_of_upload(roster.name, id) == report }
  history.seen
}

test "reports and the brake agree with a plain model, over histories of 40 steps" (seed: u64) {
  set_time_limit(120s)
  with_server(() => _ = play_braked_history(seed, 40))
}

test "reports and the brake agree with a plain model, over a long history with every outcome" {
  set_time_limit(120s)
  with_server(() => {
    seen = play_braked_history(1, 300)
    for outcome in [
      "created safely",
      "updated safely",
      "updated dropped",
      "updated replaced",
      "deactivated dropped",
      "reactivated safely",
      "reactivated replaced",
      "held safely",
      "held replaced",
      "approval 200",
      "approval 409",
      "matched",
    ] {
      expect seen.has(outcome)
    }
  })
}
