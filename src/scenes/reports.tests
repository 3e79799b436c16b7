// What a preview or an upload reports.
import json
import /src/main { with_server }
import /src/model { Row }
import ./helpers/calls {
  admin, changes_in, counted, ids_at, importer, match_hold, pending_path, person, preview,
  report_of_upload, reverse_upload, upload, with_ann_alone_pending,
}
import ./helpers/cast { ann, bo, cy, di, plain_row }
import ./helpers/stored { stored_rows }

with main

// Passes on a personnel snapshot that updates, creates, drops and holds people.
fn with_mixed_snapshot(scene: fn([Row])) {
  with_server(() => {
    _ = upload("personnel", [ann, bo, cy, di])
    _ = upload("contractor", [
      Row { ..plain_row("c1", "Cy", "cy"), agency: "Acme" },
      plain_row("c2", "Robert", "bob"),
    ])
    expect person(1).patch("/me", `{"phone":"555-0100"}`).status() == 200
    scene([
      Row { ..ann, title: "Boss" },
      di,
      plain_row("p6", "Bob", "bob"),
      plain_row("p10", "Eve", "eve"),
    ])
  })
}

test "a preview says whom a snapshot would change and hold, and saves nothing" {
  with_mixed_snapshot(rows => {
    before = stored_rows()
    seen = preview("personnel", rows)
    expect seen.status() == 200 and stored_rows() == before
    expect counted(seen, "report.counts") == "created 1, updated 2, deactivated 1, held 1"
    expect changes_in(seen)
      == ["p1 updated", "p10 created", "p2 deactivated dropped", "p3 updated dropped"]
    expect seen.int_at("report.at_risk") == 2 and seen.json_at("needs_approval") == "false"
    expect not seen.body.contains("Acme") and not seen.body.contains("555-0100")

    expect seen.int_at("report.changes.0.person_id") == 1
    expect seen.json_at("report.changes.0.before") == json.encode(ann)
    expect seen.json_at("report.changes.0.after") == json.encode(rows[0])
    expect seen.json_at("report.changes.1")
      == `{"effect":"created","person_id":null,"before":null,"after":`
        + `{"id":"p10","name":"Eve","email":"eve@example.com","groups":[]},"risk":null}`
    expect seen.json_at("report.changes.3.before") == json.encode(cy)
    expect seen.json_at("report.changes.3.after") == "null"

    expect upload("personnel", rows).json_at("counts") == seen.json_at("report.counts")
    held = admin().get("/holds").json_at("items.0.row")
    expect held == json.encode(rows[2])
    expect seen.json_at("report.holds")
      == `[{"row":` + held + `,"doubt":"name_differs","candidates":[5],"risk":null}]`
  })
}

test "an upload keeps the report that its preview had, whatever is decided or reversed" {
  with_mixed_snapshot(rows => {
    seen = preview("personnel", rows).json_at("report")
    id = upload("personnel", rows).int_at("upload_id")
    expect report_of_upload("personnel", id) == seen
    expect match_hold(1, 5).status() == 200 and report_of_upload("personnel", id) == seen
    expect reverse_upload("personnel", id).status() == 200

    listed = admin().get("/sources/personnel/uploads").json_at("items.0")
    expect admin().get("/sources/personnel/uploads/{id}").body
      == listed.trim_suffix("}") + `,"report":` + seen + "}"
    expect admin().get("/sources/contractor/uploads/{id}").status() == 404
    expect admin().get("/sources/personnel/uploads/{id + 1}").status() == 404
  })
}

test "someone is only replaced if their id stays, and both their email and their name change" {
  with_server(() => {
    _ = upload("personnel", [plain_row("p1", "Weiß", "w")])
    for (row, expected) in [
      (plain_row("p1", "Bo", "bo"), "p1 updated replaced"),
      (plain_row("p1", "Bo", "W"), "p1 updated"),
      (plain_row("p1", "WEISS", "bo"), "p1 updated"),
      (plain_row("p9", "Weiß", "w"), "p9 updated"),
    ] {
      expect changes_in(preview("personnel", [row])) == [expected]
    }
  })
}

test "a report is in byte order of its ids, and has the holds that were already waiting" {
  with_server(() => {
    ids: List<Text> = ["é", "a", "Z", "10", "9"]
    _ = upload("contractor", ids.map(id => plain_row(id, "Ann", "m{id}")))
    held = ids.map(id => plain_row(id, "Bo", "m{id}"))
    _ = upload("personnel", held[1..3])
    seen = preview("personnel", held)
    expect List.filled_by(5, at => seen.text_at("report.holds.{at}.row.id"))
      == ["10", "9", "Z", "a", "é"]
    expect changes_in(preview("contractor", []))
      == ["10", "9", "Z", "a", "é"].map(id => "{id} deactivated dropped")
  })
}

test "an importer can try a snapshot, and read its list's reports" {
  with_ann_alone_pending(staff => {
    expect staff.get(pending_path).json_at("report")
      == preview("personnel", [ann], staff).json_at("report")
    expect staff.get("/sources/personnel/uploads/1").int_at("report.counts.created") == 2
  })
}

test "a preview tells an importer whom an email points to, even a leaver, but not their name" {
  with_server(() => {
    _ = upload("personnel", [ann, bo])
    _ = upload("personnel", [ann])
    guesses = [plain_row("c1", "X", "ann"), plain_row("c2", "X", "bo"), plain_row("c3", "X", "cy")]
    seen = preview("contractor", guesses, importer("contractor"))
    expect counted(seen, "report.counts") == "created 1, held 2"
    expect seen.json_at("report.holds") == json.encode([
      model.Waiting { row: guesses[0], doubt: "name_differs", candidates: [1], risk: none },
      model.Waiting { row: guesses[1], doubt: "former_email", candidates: [2], risk: none },
    ])
    expect not seen.body.contains("Ann") and not seen.body.contains("Bo")
    expect ids_at("/holds").is_empty()
  })
}
