// What an upload does to the people on its list.
import /src/main { with_server }
import /src/model { Row }
import ./helpers/calls { counted, groups, ids_at, is_active, profile, shown, upload }
import ./helpers/cast { ann, ann_as_contractor, bo }
import ./helpers/stored { stored_rows }

with main

test "an upload creates, updates, deactivates and reactivates people" {
  with_server(() => {
    engineer = Row { ..ann, title: "Engineer" }
    expect upload("personnel", [engineer, bo]).int_at("counts.created") == 2
    expect shown(1, "title") == "Engineer from personnel" and profile(3).status() == 404

    second = upload("personnel", [Row { ..ann, title: "Manager" }])
    expect second.int_at("counts.updated") == 1 and second.int_at("counts.deactivated") == 1
    expect shown(1, "title") == "Manager from personnel" and not is_active(2)

    expect upload("personnel", [engineer, bo]).int_at("counts.reactivated") == 1
    expect is_active(2)
  })
}

test "the same snapshot changes nothing the second time" {
  with_server(() => {
    engineer = Row { ..ann, title: "Engineer" }
    expect upload("personnel", [engineer, bo]).int_at("upload_id") == 1
    before = stored_rows()
    expect upload("personnel", [bo, engineer]).json_at("upload_id") == "null"
    expect stored_rows() == before
  })
}

test "two people swap emails in one upload" {
  with_server(() => {
    _ = upload("personnel", [ann, bo])
    _ = upload("personnel", [Row { ..ann, email: bo.email }, Row { ..bo, email: ann.email }])
    expect shown(1, "name") == "Ann from personnel"
      and shown(1, "email") == "bo@example.com from personnel"
    expect shown(2, "name") == "Bo from personnel"
      and shown(2, "email") == "ann@example.com from personnel"
  })
}

test "a newcomer can have the id and email that a renumbered person began with" {
  with_server(() => {
    renumbered = Row { ..ann, id: "p9" }
    _ = upload("personnel", [ann])
    _ = upload("personnel", [renumbered])
    _ = upload("personnel", [
      Row { ..renumbered, email: "lee@example.com" },
      Row { ..ann, name: "Cy" },
    ])
    expect shown(1, "email") == "lee@example.com from personnel"
    expect shown(2, "name") == "Cy from personnel"
  })
}

test "groups follow the list, and a leaver is in none" {
  with_server(() => {
    _ = upload("personnel", [Row { ..ann, groups: ["Ops", "web"] }, Row { ..bo, groups: ["ops"] }])
    expect groups() == `[{"name":"ops","members":2},{"name":"web","members":1}]`
    expect ids_at("/people?group=OPS") == [1, 2]

    _ = upload("personnel", [Row { ..ann, groups: ["ops"] }])
    expect groups() == `[{"name":"ops","members":1}]`
    expect profile(1).json_at("groups") == `[{"name":"ops","source":"personnel"}]`
    expect profile(2).json_at("groups") == "[]" and ids_at("/people?group=ops") == [1]
  })
}

test "someone on both lists has each one's fields and groups, until both drop them" {
  with_server(() => {
    _ = upload("personnel", [Row { ..ann, title: "Engineer", agency: "None", groups: ["staff"] }])
    expect upload("contractor", [Row { ..ann_as_contractor, groups: ["temps"] }])
        .int_at("counts.created")
      == 0
    expect shown(1, "title") == "Engineer from personnel"
      and shown(1, "agency") == "Acme from contractor"
    expect profile(1).int_at("groups.size") == 2

    expect upload("personnel", []).int_at("counts.deactivated") == 0
    expect is_active(1) and shown(1, "title") == "Temp from contractor"
    expect profile(1).json_at("groups") == `[{"name":"temps","source":"contractor"}]`

    expect upload("contractor", []).int_at("counts.deactivated") == 1
    expect not is_active(1)
  })
}

test "the contractor list can put an employee in any group, and keep them active" {
  with_server(() => {
    _ = upload("personnel", [Row { ..ann, groups: ["ops"] }])
    joined = upload("contractor", [Row { ..ann, id: "c1", groups: ["ops", "admins"] }])
    expect counted(joined) == "updated 1"
    expect profile(1).json_at("groups")
      == `[{"name":"ops","source":"personnel"},`
        + `{"name":"admins","source":"contractor"},{"name":"ops","source":"contractor"}]`
    both = `[{"name":"admins","members":1},{"name":"ops","members":1}]`
    expect groups() == both

    expect counted(upload("personnel", [])) == "updated 1"
    expect groups() == both and is_active(1)
  })
}
