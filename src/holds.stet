// The administrator sees the rows that were held, and decides who each is.
import error
import json { Json }
import sql { Row }
import server/db { Page, Tx }
import server/http
import server/owned
import server/row
import server/verbs { Verbs }
import ./access { Admin, Bearer }
import ./directory
import ./matching { Decision, Doubt }
import ./people { Entry }
import ./plans { Refusal }
import ./sources { Roster }
import ./turns

pub fn add_routes(edit router: http.Router<Bearer>) {
  router.read("GET /holds", list_holds)
  router.with(turns.whole_directory, group => {
    group.change("POST /holds/:id/match", match_to_person)
    group.change("POST /holds/:id/create", create_person)
  })
}

data StoredHold is Json, Row {
  id: Int,
  source: Roster,
  row: Entry,
  doubt: Doubt,
  candidates: List<Int>,
}

fn list_holds(admin: Admin, paging: owned.Wanted<100>) -> Page<StoredHold> {
  db.page<StoredHold>(access.open_holds_for_admin(admin), "id", paging.page())
}

data Chosen is Json, Row { person_id: Int }

fn match_to_person(admin: Admin, edit tx: Tx, id: Int, chosen: Chosen) -> Chosen {
  decide(admin, edit tx, id, chosen.person_id)
}

fn create_person(admin: Admin, edit tx: Tx, id: Int) -> Chosen { decide(admin, edit tx, id, none) }

// A hold gets a new id whenever its row changes, so a decision is about the row that was seen.
fn decide(admin: Admin, edit tx: Tx, hold_id: Int, person_id: Int?) -> Chosen {
  // It plans the administrator's choice against what's stored now, and saves that plan under the
  // list's latest upload.
  claim before plans.plan_decision(concerned, list, waiting, choice, _) {
    choice.person_id == person_id
      and (any directory.concerned(_, asked, holds, entries, chosen) returned found {
        asked == list
          and holds == waiting
          and chosen == person_id
          and identical(found.outlined, concerned)
          and every waits in waiting { entries.has(waits.entry) }
      })
      and any directory.held_rows(_, asked) returned found { asked == list and found == waiting }
  }

  claim before directory.save(_, list, under, saved) {
    (any plans.plan_decision(_, asked, _, _, _) returned planned {
      asked == list and planned == saved
    })
      and any directory.latest_upload(_, asked) returned latest {
        asked == list and latest == under
      }
  }

  claim if succeeds { directory.save returned _ }

  // A hold that was read before this turn could have been closed since.
  claim before access.open_holds_for_admin(_) { turns.take_turn returned _ }

  turns.take_turn(edit tx, admin.id)
  hold = error.found(tx.find<StoredHold>(access.open_holds_for_admin(admin), hold_id))
  (roster, decision) = (hold.source, Decision { row_id: hold.row.id, person_id })
  held = directory.held_rows(edit tx, roster)
  input = directory.concerned(edit tx, roster, held, held.map(waits => copy waits.entry), person_id)
  plan = plans.plan_decision(input.outlined, roster, held, decision, Clock.now()) catch refusal {
    fail error_for(refusal)
  }

  // Reversing that upload then undoes the decision too.
  upload_id = directory.latest_upload(edit tx, roster) else panic("a hold comes from an upload")
  directory.save(edit tx, roster, upload_id, plan)
  row.required(tx.one<Chosen>("""
    select person_id from {access.open_listings()} where source = {roster} and source_id = {hold.row.id}
    """))
}

fn error_for(refusal: Refusal) -> error.Error {
  match refusal {
    :no_such_person => error.bad_request("There's no such person.", code: "no_such_person")
    :id_is_anothers =>
      error.conflict("This row's id belongs to another person.", code: "id_is_anothers")
    :person_has_a_row =>
      error.conflict("The list has another row for that person.", code: "person_has_a_row")
  }
}
