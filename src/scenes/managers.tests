// Whom a profile shows as its manager.
import json
import /src/main { with_server }
import /src/model { Row }
import ./helpers/calls {
  admin, approve, changes_in, counted, expect_braked, ids_at, manager, match_hold, pending, person,
  preview, reverse_upload, send, set_limit, upload,
}
import ./helpers/cast { ann, bo, cy, di, plain_row }

with main

fn Row.under(self, manager: Str) -> Row { Row { ..copy self, manager } }

test "a manager is shown wherever a profile is, even if their row comes later" {
  with_server(() => {
    rows = [bo.under("p1"), ann]
    expect counted(upload("personnel", rows)) == "created 2"
    (as_bo, as_ann) = (person(1), person(2))
    _ = as_ann.patch("/me", `{"preferred_name":"Annie"}`)

    expected = `{"id":2,"source":"personnel","name":{"value":"Ann","source":"personnel"}}`
    for client in [admin(), as_ann] {
      expect client.get("/people/1").json_at("manager") == expected
      for path in ["/people", "/people?limit=1", "/people?email=bo@example.com"] {
        expect client.get(path).json_at("items.0.manager") == expected
      }

      expect ids_at("/people?limit=1", client) == [1] and manager(2, client) is none
    }

    expect as_bo.get("/me").json_at("manager") == expected
    expect as_bo.patch("/me", `{"location":"Leeds"}`).json_at("manager") == expected
    expect upload("personnel", rows).json_at("upload_id") == "null"
  })
}

test "a contractor's manager is a personnel id, which personnel may send later" {
  with_server(() => {
    rows = [plain_row("c1", "Di", "di").under(" p1 "), plain_row("c2", "Eve", "eve").under("c1")]
    expect counted(upload("contractor", rows)) == "created 2"
    expect manager(1) is none and manager(2) is none
    expect counted(upload("personnel", [ann])) == "created 1"
    expect manager(1) == "3 from contractor, Ann from personnel" and manager(2) is none
  })
}

test "personnel owns the manager of anyone it lists, even if it gives none" {
  with_server(() => {
    _ = upload("personnel", [ann, bo])
    _ = upload("contractor", [plain_row("c1", "Cy", "cy").under("p1")])
    expect counted(upload("personnel", [ann, bo, cy])) == "updated 1" and manager(3) is none
    expect counted(upload("personnel", [ann, bo, cy.under("p2")])) == "updated 1"
    expect manager(3) == "2 from personnel, Bo from personnel"
    expect counted(upload("personnel", [ann, bo])) == "updated 1"
    expect manager(3) == "1 from contractor, Ann from personnel"
  })
}

test "a manager stays the same person through a swap of emails and a new name" {
  with_server(() => {
    managed = cy.under("p1")
    _ = upload("personnel", [ann, bo, managed])
    var rows = [plain_row("p1", "Ann", "bo"), plain_row("p2", "Bo", "ann"), managed]
    expect counted(upload("personnel", rows)) == "updated 2"
    expect manager(3) == "1 from personnel, Ann from personnel"
    rows[0].name = "Anne"
    expect counted(upload("personnel", rows)) == "updated 1"
    expect manager(3) == "1 from personnel, Anne from personnel"
  })
}

test "a renumbered manager is only found by their new id" {
  with_server(() => {
    renumbered = plain_row("p9", "Ann", "ann")
    _ = upload("personnel", [ann, bo.under("p1")])
    expect counted(upload("personnel", [renumbered, bo.under("p1")])) == "updated 1"
    expect manager(2) is none
    expect counted(upload("personnel", [renumbered, bo.under("p9")])) == "updated 1"
    expect manager(2) == "1 from personnel, Ann from personnel"
  })
}

test "a held row's manager is shown once it's matched" {
  with_server(() => {
    _ = upload("contractor", [plain_row("c1", "Robert", "bob")])
    rows = [ann, plain_row("p5", "Bob", "bob").under("p1")]
    expect counted(upload("personnel", rows)) == "created 1, held 1"
    expect admin().get("/holds").text_at("items.0.row.manager") == "p1" and manager(1) is none
    expect match_hold(1, 1).status() == 200
    expect manager(1) == "2 from personnel, Ann from personnel"
  })
}

test "nobody manages themselves, an id's case counts, and two people may manage each other" {
  with_server(() => {
    created = upload("personnel", [
      ann.under("p1"),
      bo.under("P1"),
      cy.under(" "),
      di.under("p5"),
      plain_row("p5", "Eve", "eve").under("p4"),
    ])
    expect counted(created) == "created 5" and [1, 2, 3].all(id => manager(id) is none)
    expect manager(4) == "5 from personnel, Eve from personnel"
    expect manager(5) == "4 from personnel, Di from personnel"
    expect person(2).patch("/me", `{"manager":"p1"}`).status() == 400
  })
}

test "a manager whom personnel drops is shown while they're active, and then only to the admin" {
  with_server(() => {
    managed = bo.under("p1")
    _ = upload("personnel", [ann, managed])
    _ = upload("contractor", [plain_row("c1", "ANN", "ann").under("p1")])
    as_bo = person(2)
    expect counted(upload("personnel", [managed])) == "updated 1"
    expect manager(2, as_bo) == "1 from personnel, ANN from contractor" and manager(1) is none

    expect counted(upload("contractor", [])) == "deactivated 1"
    expect manager(2) == "1 from personnel, ANN from contractor" and manager(2, as_bo) is none
    for own in [as_bo.get("/me"), as_bo.patch("/me", "\{}")] {
      expect own.body == as_bo.get("/people/2").body
    }

    expect counted(upload("personnel", [ann])) == "deactivated 1, reactivated 1"
    expect manager(2) == "1 from personnel, Ann from personnel"
  })
}

test "a manager whom a reversal removes isn't shown, until they come back as the same person" {
  with_server(() => {
    _ = upload("contractor", [plain_row("c1", "Di", "di").under("p1")])
    id = upload("personnel", [ann]).int_at("upload_id")
    expect manager(1) == "2 from contractor, Ann from personnel"
    expect reverse_upload("personnel", id).status() == 200 and manager(1) is none
    expect counted(upload("personnel", [ann])) == "created 1"
    expect manager(1) == "2 from contractor, Ann from personnel"
  })
}

test "a row whose manager changes is updated, with no risk" {
  with_server(() => {
    set_limit("personnel", 0)
    _ = upload("personnel", [ann, bo, cy.under("p1")])
    rows = [ann, bo, cy.under("p2")]
    seen = preview("personnel", rows)
    expect seen.json_at("needs_approval") == "false" and changes_in(seen) == ["p3 updated"]
    expect seen.text_at("report.changes.0.before.manager") == "p1"
    expect seen.text_at("report.changes.0.after.manager") == "p2"
    expect counted(upload("personnel", rows)) == "updated 1"
    expect manager(3) == "2 from personnel, Bo from personnel"
    expect upload("personnel", rows).json_at("upload_id") == "null"

    expect reverse_upload("personnel", 2).status() == 200
    expect manager(3) == "1 from personnel, Ann from personnel"
  })
}

test "holds, reports and a pending snapshot keep a row's manager, as its tidied id" {
  with_server(() => {
    set_limit("personnel", 0)
    _ = upload("contractor", [plain_row("c1", "Robert", "bob")])
    _ = upload("personnel", [ann])
    held = plain_row("p5", "Bob", "bob")
    expect_braked(send(admin(), "personnel", [bo.under(" "), held.under(" P1 ")]), 1, 0)
    sealed = pending()
    expect sealed.json_at("report.changes.1.after") == json.encode(bo)
    expect sealed.json_at("report.holds.0.row") == json.encode(held.under("P1"))

    expect approve(sealed.text_at("seal")).status() == 200
    expect admin().get("/holds").json_at("items.0.row") == json.encode(held.under("P1"))
  })
}
