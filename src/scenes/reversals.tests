// What a reversal undoes, and who comes back after one.
import /src/main { with_server }
import /src/model { Row }
import ./helpers/calls {
  everything_shown, ids_at, importer, is_active, match_hold, person, profile, reverse_upload, shown,
  upload,
}
import ./helpers/cast { ann, ann_as_contractor, bo, cy, di, doubtful_ann }

with main

test "a reversal undoes an upload's creations, swaps, deactivations and groups" {
  with_server(() => {
    _ = upload("personnel", [
      Row { ..ann, title: "Engineer" },
      Row { ..bo, groups: ["ops"] },
      Row { ..cy, groups: ["web"] },
    ])
    before = everything_shown()
    _ = upload("personnel", [Row { ..ann, email: bo.email }, Row { ..bo, email: ann.email }, di])
    expect reverse_upload("personnel", 2).status() == 200
    expect everything_shown() == before and profile(4).status() == 404
  })
}

test "a reversal keeps what other sources have supplied since" {
  with_server(() => {
    _ = upload("personnel", [Row { ..ann, title: "Engineer" }])
    _ = upload("contractor", [ann_as_contractor])
    _ = person(1).patch("/me", `{"phone":"200"}`)
    expect reverse_upload("personnel", 1).status() == 200
    expect is_active(1) and shown(1, "title") == "Temp from contractor"
    expect shown(1, "phone") == "200 from self"
  })
}

test "a reversal undoes the decisions that were made since its upload" {
  with_server(() => {
    _ = upload("personnel", [ann])
    _ = upload("contractor", [doubtful_ann])
    before = everything_shown()
    _ = upload("contractor", [doubtful_ann, bo])
    expect match_hold(1, 1).status() == 200
    expect reverse_upload("contractor", 3).status() == 200
    expect everything_shown() == before
  })
}

test "uploads are reversed newest first, once each, and only by their own importer" {
  with_server(() => {
    _ = upload("personnel", [ann])
    _ = upload("personnel", [ann, bo])
    (staff, agency) = (importer("personnel"), importer("contractor"))
    expect reverse_upload("personnel", 2, agency).status() == 403
    expect reverse_upload("contractor", 2, agency).status() == 404
    expect reverse_upload("personnel", 1, staff).text_at("code") == "not_latest"
    expect reverse_upload("personnel", 2, staff).status() == 200
    expect reverse_upload("personnel", 2, staff).text_at("code") == "already_reversed"

    listed = staff.get("/sources/personnel/uploads")
    expect listed.json_at("items.0.reversed_at") != "null"
      and listed.json_at("items.1.reversed_at") == "null"
    expect ids_at("/sources/contractor/uploads", agency).is_empty()

    expect reverse_upload("personnel", 1, staff).int_at("counts.created") == 1
    expect ids_at("/people").is_empty()
  })
}

test "someone who is removed by a reversal gets their edits back when they're uploaded again" {
  with_server(() => {
    _ = upload("personnel", [ann, bo])
    (first, second) = (person(1), person(2))
    _ = first.patch("/me", `{"phone":"200"}`)
    _ = reverse_upload("personnel", 1)
    expect first.get("/me").status() == 403

    // Bo's id was a mistake, and is really Cy's. Cy mustn't inherit Bo's token.
    expect upload("personnel", [ann, Row { ..cy, id: bo.id }]).int_at("counts.created") == 2
    expect first.get("/me").text_at("fields.phone.value") == "200"
    expect second.get("/me").status() == 403 and ids_at("/people") == [1, 3]
  })
}

test "two removed people who were created from the same id and email each come back as themselves" {
  with_server(() => {
    // Ann is renumbered, and then Cy is given her old id and her old email.
    renumbered = Row { ..ann, id: "p9" }
    snapshots: List<List<Row>> = [
      [ann],
      [renumbered],
      [Row { ..renumbered, email: "lee@example.com" }, Row { ..ann, name: "Cy" }],
    ]
    for rows in snapshots { _ = upload("personnel", rows) }
    (as_ann, as_cy) = (person(1), person(2))
    _ = as_ann.patch("/me", `{"phone":"100"}`)
    _ = as_cy.patch("/me", `{"phone":"200"}`)
    before = everything_shown()
    for id in [3, 2, 1] { expect reverse_upload("personnel", id).status() == 200 }

    _ = upload("personnel", snapshots[0])
    expect as_cy.get("/me").status() == 403
    expect as_ann.get("/me").text_at("fields.phone.value") == "100"

    for rows in snapshots[1..] { _ = upload("personnel", rows) }
    expect everything_shown() == before
  })
}
