// Rows that wait for the administrator, and the decisions about them.
import /src/main { with_server }
import /src/model { Row }
import ./helpers/calls {
  admin, counted, doubts, groups, ids_at, importer, is_active, match_hold, person, profile,
  reverse_upload, set_limit, shown, upload,
}
import ./helpers/cast { ann, ann_as_contractor, cy, doubtful_ann, plain_row, zed }
import ./helpers/stored { stored_rows }

with main

test "a doubtful row is held once, and until it leaves the list" {
  with_server(() => {
    _ = upload("personnel", [ann])
    expect upload("contractor", [doubtful_ann]).int_at("counts.held") == 1
    holds = admin().get("/holds")
    expect holds.text_at("items.0.doubt") == "name_differs"
      and holds.json_at("items.0.candidates") == "[1]"
    expect holds.text_at("items.0.row.name") == "A. Lee"
      and profile(1).json_at("listed_by") == `["personnel"]`

    before = stored_rows()
    expect upload("contractor", [doubtful_ann]).int_at("counts.held") == 1
    expect stored_rows() == before

    expect upload("contractor", []).int_at("counts.held") == 0
    expect ids_at("/holds").is_empty()
  })
}

test "a held row takes away no group, and waits for its own list's next upload" {
  with_server(() => {
    _ = upload("personnel", [Row { ..ann, groups: ["payroll"] }])
    _ = upload("contractor", [zed])
    rows = [Row { ..ann, email: zed.email }]
    expect counted(upload("personnel", rows)) == "held 1" and doubts() == [("email_taken", [1])]
    expect ids_at("/people?group=payroll") == [1]

    expect counted(upload("contractor", [])) == "deactivated 1"
    expect doubts() == [("email_taken", [1])]

    expect counted(upload("personnel", rows)) == "updated 1"
    expect shown(1, "email") == "zed@example.com from personnel"
    expect groups() == "[]" and doubts().is_empty()
  })
}

// ## Decisions

test "the admin matches a held row to a person, once" {
  with_server(() => {
    _ = upload("personnel", [ann])
    _ = upload("contractor", [doubtful_ann])
    expect importer("contractor").post("/holds/1/match", `{"person_id":1}`).status() == 403
    expect match_hold(1, 9).text_at("code") == "no_such_person"
    expect match_hold(1, 1).int_at("person_id") == 1
    expect shown(1, "name") == "Ann from personnel" and shown(1, "agency") == "Acme from contractor"
    expect match_hold(1, 1).status() == 404
    expect upload("contractor", [doubtful_ann]).json_at("upload_id") == "null"
  })
}

test "the admin makes a new person from a held row, but not if it has changed since they saw it" {
  with_server(() => {
    _ = upload("personnel", [ann])
    _ = upload("contractor", [doubtful_ann])
    _ = upload("contractor", [Row { ..doubtful_ann, name: "Al" }])
    expect admin().post("/holds/1/create", "").status() == 404
    expect admin().post("/holds/2/create", "").int_at("person_id") == 2
    expect shown(2, "name") == "Al from contractor" and ids_at("/holds").is_empty()
  })
}

test "someone who has left stays active until a new hire's row with their email is decided" {
  with_server(() => {
    _ = upload("personnel", [Row { ..ann, name: "Ann Lee", groups: ["payroll"] }])
    ann_lee = person(1)
    set_limit("personnel", 0)
    hired = upload("personnel", [plain_row("p2", "Ann Ng", "ann")])
    expect counted(hired) == "held 1" and doubts() == [("name_differs", [1])]
    expect ann_lee.get("/me").status() == 200 and groups() == `[{"name":"payroll","members":1}]`

    expect admin().post("/holds/1/create", "").int_at("person_id") == 2
    expect ann_lee.get("/me").status() == 403 and groups() == "[]"
    expect ids_at("/people?email=ann@example.com") == [2]
    expect shown(2, "name") == "Ann Ng from personnel"

    expect reverse_upload("personnel", hired.int_at("upload_id")).status() == 200
    expect ann_lee.get("/me").status() == 200 and profile(2).status() == 404
    expect doubts().is_empty()
  })
}

// ## Holds whose email no longer points to anyone

const robert = plain_row("p1", "Robert", "robert")
const bob = plain_row("c1", "Bob", "bob")

// Bob is held as maybe Robert, who then gets another email.
fn with_bob_held(scene: fn()) {
  with_server(() => {
    _ = upload("personnel", [Row { ..robert, email: bob.email }])
    _ = upload("contractor", [bob])
    _ = upload("personnel", [robert])
    again = upload("contractor", [bob])
    expect counted(again) == "held 1" and again.json_at("upload_id") == "null"
    expect doubts() == [("name_differs", [1])] and ids_at("/holds") == [1]
    expect ids_at("/people") == [1]
    scene()
  })
}

test "a hold outlasts its candidate's email, and can still be matched to them" {
  with_bob_held(() => {
    expect match_hold(1, 1).status() == 200
    expect ids_at("/people") == [1] and profile(1).int_at("listed_by.size") == 2
  })
}

test "a hold outlasts a new title, under a new id" {
  with_bob_held(() => {
    expect counted(upload("contractor", [Row { ..bob, title: "Cook" }])) == "held 1"
    expect doubts() == [("name_differs", [1])] and ids_at("/holds") == [2]
  })
}

test "a hold doesn't outlast its row's email" {
  with_bob_held(() => {
    expect counted(upload("contractor", [Row { ..bob, email: "bobby@example.com" }])) == "created 1"
  })
}

test "a hold doesn't outlast its candidate getting another row" {
  with_bob_held(() => {
    rows = [bob, Row { ..robert, id: "c2" }]
    expect counted(upload("contractor", rows)) == "created 1, updated 1"
  })
}

test "a hold doesn't outlast its candidate's removal" {
  with_bob_held(() => {
    for id in [3, 1] { expect reverse_upload("personnel", id).status() == 200 }
    expect doubts() == [("name_differs", [1])]
      and match_hold(1, 1).text_at("code") == "no_such_person"
    expect counted(upload("contractor", [bob])) == "created 1"
  })
}

test "a hold outlasts a decision about another row" {
  with_server(() => {
    susan = Row { id: "p2", name: "Susan", email: "sue@example.com" }
    _ = upload("personnel", [Row { ..robert, email: bob.email }, susan])
    _ = upload("contractor", [bob, Row { ..susan, id: "c2", name: "Sue" }])
    before = admin().get("/holds").json_at("items.0")
    _ = upload("personnel", [robert, susan])
    expect match_hold(2, 2).status() == 200
    expect ids_at("/people") == [1, 2] and admin().get("/holds").json_at("items") == "[{before}]"
  })
}

// ## Values that a profile doesn't show

test "a new hire isn't matched to someone by contractor values that their profile hides" {
  with_server(() => {
    _ = upload("personnel", [Row { ..ann, title: "Engineer" }])
    _ = upload("contractor", [ann_as_contractor])
    me = person(1)
    _ = me.patch("/me", `{"phone":"200"}`)
    _ = upload("contractor", [Row { ..cy, id: "c1" }])
    before = me.get("/me").body

    expect counted(upload("personnel", [cy])) == "held 1" and doubts() == [("hidden_match", [1])]
    expect me.get("/me").body == before and shown(1, "email") == "ann@example.com from personnel"
    expect upload("personnel", [cy]).json_at("upload_id") == "null"
  })
}

test "contractor values vouch for that list's rows, and for personnel's once it has dropped someone" {
  with_server(() => {
    at_agency = Row { ..ann_as_contractor, email: "agency@example.com" }
    _ = upload("personnel", [ann])
    _ = upload("contractor", [ann_as_contractor])
    _ = upload("contractor", [at_agency])
    source = each("contractor", "personnel")
    if source == "personnel" { expect counted(upload(source, [])) == "updated 1" }
    expect counted(upload(source, [Row { ..at_agency, id: "9" }])) == "updated 1"
    expect ids_at("/people") == [1]
  })
}

// ## Leavers whose rows are held

test "a leaver stays a leaver while their row is held" {
  with_server(() => {
    in_payroll = Row { ..ann, groups: ["payroll"] }
    _ = upload("personnel", [in_payroll])
    me = person(1)
    _ = upload("personnel", [])
    _ = upload("contractor", [zed])

    as_zed = [plain_row("p1", "Zed", "zed")]
    expect counted(upload("personnel", as_zed)) == "held 1" and doubts() == [("email_taken", [1])]
    expect not is_active(1) and ids_at("/people?group=payroll").is_empty()
    expect me.get("/me").status() == 403
    expect upload("personnel", as_zed).json_at("upload_id") == "null"

    expect counted(upload("personnel", [ann])) == "reactivated 1"
    expect me.get("/me").status() == 200
  })
}

test "a leaver's row is held if someone else now has the email that was theirs" {
  with_server(() => {
    _ = upload("personnel", [ann])
    _ = upload("personnel", [])
    _ = upload("contractor", [plain_row("c1", "Di", "ann")])
    expect admin().post("/holds/1/create", "").status() == 200

    expect counted(upload("personnel", [ann])) == "held 1"
    expect doubts() == [("email_taken", [1])] and not is_active(1)
    expect match_hold(2, 1).status() == 200 and is_active(1)
  })
}
