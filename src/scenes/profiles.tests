// Looking people up, and their own edits.
import json
import /src/main { with_server }
import /src/model { Row }
import ./helpers/calls { admin, ids_at, person, profile, send, shown, upload }
import ./helpers/cast { ann, ann_as_contractor, bo }

with main

test "people are listed a page at a time, and found by email" {
  with_server(() => {
    _ = upload("personnel", [ann, bo])
    expect ids_at("/people?limit=1") == [1]
    expect ids_at("/people?after={admin().get("/people?limit=1").text_at("next")}") == [2]
    expect ids_at("/people?email=BO@example.com") == [2]

    _ = upload("personnel", [ann])
    expect ids_at("/people") == [1] and ids_at("/people?is_active=false") == [2]
  })
}

test "a search doesn't find someone by an email that their profile doesn't show" {
  with_server(() => {
    _ = upload("contractor", [ann_as_contractor])
    _ = upload("personnel", [ann])
    _ = upload("personnel", [Row { ..ann, email: "lee@example.com" }])
    expect ids_at("/people?email=ann@example.com").is_empty()
      and ids_at("/people?email=lee@example.com") == [1]
  })
}

test "no upload overwrites what a person set, and clearing a phone hands it back" {
  with_server(() => {
    _ = upload("personnel", [Row { ..ann, phone: "100" }, bo])
    me = person(1)
    expect me.patch("/me", `{"phone":" 200 "}`).text_at("fields.phone.source") == "self"
    expect me.patch("/me", `{"preferred_name":"Annie","location":"Leeds"}`).status() == 200

    _ = upload("personnel", [Row { ..ann, phone: "300" }, bo])
    expect shown(1, "phone") == "200 from self" and shown(1, "preferred_name") == "Annie from self"
    expect shown(1, "location") == "Leeds from self" and not profile(2).contains("self")

    expect me.patch("/me", `{"phone":null}`).status() == 200
    expect shown(1, "phone") == "300 from personnel" and me.get("/me").body == profile(1).body
  })
}

test "a person can't edit a list's fields, and a list can't send a person's" {
  with_server(() => {
    _ = upload("personnel", [ann])
    me = person(1)
    for field in ["name", "email", "title", "department", "agency", "manager", "groups"] {
      expect me.patch("/me", json.object().text(field, "x@example.com").finish()).status() == 400
    }

    expect send(me, "personnel", []).status() == 403
    row = `{"rows":[{"id":"p1","name":"Ann","email":"ann@example.com","location":"Hull"}]}`
    expect admin().post("/sources/personnel/uploads", row).status() == 400
  })
}
