// Who may call each route, and what a colleague can find out.
import server/scenarios { Reply, anonymous }
import server/two_worlds
import /src/main { with_server }
import /src/model { Row }
import ./helpers/calls { admin, ids_at, importer, person, send, upload }
import ./helpers/cast { ann, ann_as_contractor, bo, cy, doubtful_ann }
import ./helpers/stored { stored_rows }

with main

test "each route refuses the callers that it isn't for" {
  with_server(() => {
    _ = upload("personnel", [ann])
    _ = upload("contractor", [doubtful_ann])
    callers = [
      ("person", person(1)),
      ("personnel", importer("personnel")),
      ("contractor", importer("contractor")),
    ]
    before = stored_rows()
    for (method, path, allowed) in [
      ("GET", "/people", "person"),
      ("GET", "/people/1", "person"),
      ("GET", "/groups", "person"),
      ("GET", "/me", "person"),
      ("PATCH", "/me", "person"),
      ("GET", "/sources/personnel/uploads", "personnel"),
      ("GET", "/sources/personnel/uploads/1", "personnel"),
      ("POST", "/sources/personnel/uploads", "personnel"),
      ("POST", "/sources/personnel/previews", "personnel"),
      ("GET", "/sources/personnel/limit", "personnel"),
      ("PUT", "/sources/personnel/limit", "admin"),
      ("GET", "/sources/personnel/pending", "personnel"),
      ("DELETE", "/sources/personnel/pending", "personnel"),
      ("POST", "/sources/personnel/pending/approve", "admin"),
      ("POST", "/sources/personnel/uploads/1/reverse", "personnel"),
      ("POST", "/sources/personnel/token", "admin"),
      ("POST", "/people/1/token", "admin"),
      ("GET", "/holds", "admin"),
      ("POST", "/holds/1/match", "admin"),
      ("POST", "/holds/1/create", "admin"),
    ] {
      expect anonymous().call(method, path, "").status() == 401
      for (name, client) in callers {
        if name != allowed { expect client.call(method, path, "").status() == 403 }
      }
    }

    expect stored_rows() == before
  })
}

test "an importer uploads only its own list" {
  with_server(() => {
    agency = importer("contractor")
    expect send(agency, "personnel", [ann]).status() == 403
    expect send(agency, "contractor", [ann]).status() == 200
  })
}

test "a leaver can't use the directory, and only the admin sees them" {
  with_server(() => {
    _ = upload("personnel", [ann, bo])
    (stayer, leaver) = (person(1), person(2))
    expect stayer.get("/people/2").status() == 200
      and admin().post("/people/3/token", "").status() == 404

    _ = upload("personnel", [ann])
    expect stayer.get("/people/2").status() == 404 and ids_at("/people", stayer) == [1]
    expect stayer.get("/people?is_active=false").status() == 403
    for path in ["/me", "/people", "/people/1", "/groups"] {
      expect leaver.get(path).status() == 403
    }

    expect leaver.patch("/me", `{"phone":"1"}`).text_at("code") == "deactivated"
  })
}

// ## What a colleague can find out

// Adds someone who then leaves, and holds a row that has their values under another id.
fn leave_and_hold(row: Row) -> Reply {
  _ = upload("contractor", [row])
  _ = upload("contractor", [])
  upload("contractor", [Row { ..row, id: "c9" }])
}

test "a colleague can't tell what's in a leaver's profile or a held row" {
  set_time_limit(120s)
  two_worlds.run(with_server, worlds => {
    _ = upload("personnel", [ann])
    _ = worlds.secretly_either(
      owner: admin(),
      outsiders: [person(1), anonymous()],
      first: () => leave_and_hold(Row { ..bo, groups: ["ops"] }),
      second: () => leave_and_hold(Row { ..cy, id: bo.id, title: "Cook", groups: ["web"] }),
    )
    worlds.also_get([
      "/people?email=bo@example.com", "/people?group=ops", "/people?group=web", "/people/2",
    ])
  })
}

test "a colleague can't tell who a manager is once they've left, or while their row is held" {
  set_time_limit(120s)
  two_worlds.run(with_server, worlds => {
    managed = Row { ..ann, manager: bo.id }
    _ = upload("personnel", [managed])
    _ = worlds.secretly_either(
      owner: admin(),
      outsiders: [person(1), anonymous()],
      first: () => {
        _ = upload("personnel", [managed, bo])
        upload("personnel", [managed])
      },
      second: () => {
        _ = upload("personnel", [managed, cy])
        _ = upload("personnel", [managed])
        upload("personnel", [managed, Row { ..cy, id: bo.id }])
      },
    )
  })
}

test "a search doesn't give away an email that a profile doesn't show" {
  set_time_limit(120s)
  two_worlds.run(with_server, worlds => {
    _ = upload("personnel", [ann, bo])
    _ = upload("contractor", [ann_as_contractor])
    _ = worlds.secretly(
      owner: importer("contractor"),
      outsiders: [person(2)],
      () => upload("contractor", [Row { ..ann_as_contractor, email: bo.email }]),
    )
    worlds.also_get(["/people?email=bo@example.com&limit=1"])
  })
}
