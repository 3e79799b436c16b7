// These tests run the real server beside an empty database, on a simulated network and clock.
import json
import random
import tasks
import server/scenarios {
  Reply, TestClient, anonymous, becomes_true, served_routes, set_peer, wait,
}
import server/test_db
import server/two_worlds
import ./model { Row }
import ./sources { Roster }
import ./scenes/helpers/calls {
  admin, approve, expect_braked, ids_at, importer, is_active, pending, pending_path, person,
  profile, report_of_upload, reverse_upload, send, set_limit, shown, snapshot_of, upload,
  with_ann_alone_pending, with_token,
}
import ./scenes/helpers/cast { ann, ann_as_contractor, bo, cy, di, doubtful_ann, plain_row }
import ./scenes/helpers/history { History }
import ./scenes/helpers/stored { keep_locked, stored_rows }

with main

test "only the admin hands out tokens, and a new token ends the last one" {
  with_server(() => {
    first = importer("personnel")
    expect anonymous().post("/sources/personnel/token", "").status() == 401
    expect first.post("/sources/personnel/token", "").status() == 403
    expect admin().post("/sources/payroll/token", "").status() == 404
    _ = importer("personnel")
    expect first.post("/sources/personnel/token", "").status() == 401
  })
}

// ## Uploads

test "an importer uploads only its own list" {
  with_server(() => {
    agency = importer("contractor")
    expect send(agency, "personnel", [ann]).status() == 403
    expect send(agency, "contractor", [ann]).status() == 200
  })
}

// ## People's own edits

test "a leaver can't use the directory, and only the admin sees them" {
  with_server(() => {
    _ = upload("personnel", [ann, bo])
    (stayer, leaver) = (person(1), person(2))
    expect stayer.get("/people/2").status() == 200
      and admin().post("/people/3/token", "").status() == 404

    _ = upload("personnel", [ann])
    expect stayer.get("/people/2").status() == 404 and ids_at("/people", stayer) == [1]
    expect stayer.get("/people?is_active=false").status() == 403
    for path in ["/me", "/people", "/people/1", "/groups"] {
      expect leaver.get(path).status() == 403
    }

    expect leaver.patch("/me", `{"phone":"1"}`).text_at("code") == "deactivated"
  })
}

// ## Callers at once, and failures

test "when both lists send the same person at once, twice, there's one person" {
  with_server(() => {
    _ = tasks.map_index(4, i => {
      if i % 2 == 0 {
        upload("personnel", [ann])
      } else {
        upload("contractor", [ann_as_contractor])
      }
    })

    expect ids_at("/people") == [1] and profile(1).int_at("listed_by.size") == 2
    expect test_db.rows("select id from upload").size == 2
  })
}

test "of two decisions or reversals at once, one is refused" {
  with_server(() => {
    _ = upload("personnel", [ann])
    _ = upload("contractor", [doubtful_ann])
    expect tasks.map_index(2, _ => admin().post("/holds/1/create", "").status()).sorted()
      == [200, 404]
    expect ids_at("/people") == [1, 2]
    expect tasks.map_index(2, _ => reverse_upload("contractor", 2).status()).sorted() == [200, 409]
  })
}

test "edits and an upload at once all take effect" {
  with_server(() => {
    _ = upload("personnel", [ann])
    me = person(1)
    statuses = tasks.map_index(3, i => match i {
      0 => me.patch("/me", `{"phone":"200"}`).status()
      1 => me.patch("/me", `{"location":"Leeds"}`).status()
      else => send(admin(), "personnel", [Row { ..ann, title: "Manager", phone: "100" }]).status()
    })

    expect statuses == [200, 200, 200] and shown(1, "title") == "Manager from personnel"
    expect shown(1, "phone") == "200 from self" and shown(1, "location") == "Leeds from self"
  })
}

test "an upload is saved whole or not at all, whatever fails" {
  set_time_limit(120s)
  with_server(() => {
    _ = upload("personnel", [ann, bo])
    rows = [Row { ..ann, email: bo.email }, Row { ..cy, groups: ["web"] }]
    _ = simulate(() => send(admin(), "personnel", rows))
    expect becomes_true(5m, () => admin().get("/people").end is :status(200))
    was_saved = not test_db.rows("select id from upload where created = 1").is_empty()
    expect is_active(2) != was_saved
      and ids_at("/people?email=cy@example.com").is_empty() != was_saved
    expect ids_at("/people?email=bo@example.com") == if was_saved { [1] } else { [2] }

    _ = upload("personnel", rows)
    expect test_db.rows("select id from upload").size == 2 and ids_at("/people").size == 2
  })
}

// Starts `first`, and `lead` later starts `second`, while the database is slow.
fn overlap(
  lead: Duration,
  first: concurrent fn() -> Reply,
  second: concurrent fn() -> Reply,
) -> (Reply, Reply) {
  set_peer("sql", :slow(100ms))
  replies = tasks.all(
    () => {
      _ = tasks.sleep(1s)
      first()
    },
    () => {
      _ = tasks.sleep(1s + lead)
      second()
    },
  )
  set_peer("sql", :ok)
  replies
}

test "an edit's reply has the right manager, while an upload renumbers them" {
  set_time_limit(120s)
  with_server(() => {
    _ = upload("personnel", [ann, Row { ..bo, manager: "p1" }])
    me = person(2)
    renumbered = [Row { ..ann, id: "p9" }, Row { ..bo, title: "Cook", manager: "p9" }]
    var saw_upload = Set<Bool>()
    for step in 0..30 {
      (_, edited) =
        overlap(100ms * step, () => upload("personnel", renumbered), () => me.patch("/me", "\{}"))
      expect edited.int_at("manager.id") == 1
      saw_upload.add(edited.body.contains("Cook"))
      expect reverse_upload("personnel", ids_at("/sources/personnel/uploads")[0]).status() == 200
    }

    expect saw_upload.size == 2
  })
}

test "an approval applies just what was sealed, or nothing, whatever else is sent at once" {
  set_time_limit(120s)
  rival = each(0..5)
  var statuses = Set<Int>()
  for lead in [-900ms, -300ms, 0ms, 300ms, 900ms] {
    with_ann_alone_pending(staff => {
      sealed = pending()
      (approved, other) = overlap(
        lead,
        () => approve(sealed.text_at("seal")),
        () => match rival {
          0 => send(staff, "personnel", [])
          1 => upload("contractor", [plain_row("c2", "Bo", "bo")])
          2 => staff.delete(pending_path)
          3 => admin().post("/sources/personnel/token", "")
          else => approve(sealed.text_at("seal"))
        },
      )

      statuses.add(approved.status())
      approvals = [approved, other].count(reply => reply.body.contains(`"deactivated":1`))
      ids = ids_at("/sources/personnel/uploads")
      expect ids.size == 1 + approvals and approvals <= 1 and is_active(1)
      if approvals == 1 {
        expect report_of_upload("personnel", ids[0]) == sealed.json_at("report")
      } else {
        expect profile(2).text_at("listed_by.0") == "personnel"
      }
    })
  }

  expect statuses == Set.of([200, if rival < 2 { 409 } else { 404 }])
}

test "a snapshot that's sent as its token is replaced is never left pending" {
  with_ann_alone_pending(_ => {
    var statuses = Set<Int>()
    for step in 0..12 {
      leaked = importer("personnel")
      (sent, _) = overlap(
        100ms * step,
        () => send(leaked, "personnel", []),
        () => admin().post("/sources/personnel/token", ""),
      )
      statuses.add(sent.status())
      expect pending().status() == 404
    }

    expect statuses == Set.of([202, 401])
  })
}

test "a replaced token can't discard a snapshot, even by a request that was waiting" {
  with_ann_alone_pending(leaked => {
    (_, refused, _) = tasks.all(
      () => keep_locked([:line], 1s),
      () => {
        _ = tasks.sleep(200ms)
        leaked.delete(pending_path)
      },
      () => {
        _ = tasks.sleep(400ms)
        _ = importer("personnel")
        send(admin(), "personnel", [])
      },
    )
    expect refused.status() == 401 and pending().status() == 200
  })
}

test "an upload that was waiting is held to the limit as it is in its turn" {
  with_server(() => {
    _ = upload("personnel", [ann, bo, cy, di])
    (_, sent, _) = tasks.all(
      () => keep_locked([:line], 1s),
      () => {
        _ = tasks.sleep(200ms)
        send(admin(), "personnel", [])
      },
      () => {
        _ = tasks.sleep(400ms)
        set_limit("personnel", 3)
      },
    )
    expect_braked(sent, 4, 3)
  })
}

test "an approval is saved whole or not at all, whatever fails" {
  set_time_limit(120s)
  with_ann_alone_pending(_ => {
    sealed = pending()
    _ = simulate(() => approve(sealed.text_at("seal")))
    expect becomes_true(5m, () => admin().get("/people").end is :status(200))
    if is_active(2) { expect approve(sealed.text_at("seal")).status() == 200 }
    [latest, _] = ids_at("/sources/personnel/uploads") else panic("it was applied once")
    expect report_of_upload("personnel", latest) == sealed.json_at("report")
    expect not is_active(2) and pending().status() == 404
  })
}

// ## Access

test "each route refuses the callers that it isn't for" {
  with_server(() => {
    _ = upload("personnel", [ann])
    _ = upload("contractor", [doubtful_ann])
    callers = [
      ("person", person(1)),
      ("personnel", importer("personnel")),
      ("contractor", importer("contractor")),
    ]
    before = stored_rows()
    for (method, path, allowed) in [
      ("GET", "/people", "person"),
      ("GET", "/people/1", "person"),
      ("GET", "/groups", "person"),
      ("GET", "/me", "person"),
      ("PATCH", "/me", "person"),
      ("GET", "/sources/personnel/uploads", "personnel"),
      ("GET", "/sources/personnel/uploads/1", "personnel"),
      ("POST", "/sources/personnel/uploads", "personnel"),
      ("POST", "/sources/personnel/previews", "personnel"),
      ("GET", "/sources/personnel/limit", "personnel"),
      ("PUT", "/sources/personnel/limit", "admin"),
      ("GET", "/sources/personnel/pending", "personnel"),
      ("DELETE", "/sources/personnel/pending", "personnel"),
      ("POST", "/sources/personnel/pending/approve", "admin"),
      ("POST", "/sources/personnel/uploads/1/reverse", "personnel"),
      ("POST", "/sources/personnel/token", "admin"),
      ("POST", "/people/1/token", "admin"),
      ("GET", "/holds", "admin"),
      ("POST", "/holds/1/match", "admin"),
      ("POST", "/holds/1/create", "admin"),
    ] {
      expect anonymous().call(method, path, "").status() == 401
      for (name, client) in callers {
        if name != allowed { expect client.call(method, path, "").status() == 403 }
      }
    }

    expect stored_rows() == before
  })
}

test "a colleague can't tell what's in a leaver's profile or a held row" {
  set_time_limit(120s)
  two_worlds.run(with_server, worlds => {
    _ = upload("personnel", [ann])
    _ = worlds.secretly_either(
      owner: admin(),
      outsiders: [person(1), anonymous()],
      first: () => leave_and_hold(Row { ..bo, groups: ["ops"] }),
      second: () => leave_and_hold(Row { ..cy, id: bo.id, title: "Cook", groups: ["web"] }),
    )
    worlds.also_get([
      "/people?email=bo@example.com", "/people?group=ops", "/people?group=web", "/people/2",
    ])
  })
}

test "a colleague can't tell who a manager is once they've left, or while their row is held" {
  set_time_limit(120s)
  two_worlds.run(with_server, worlds => {
    managed = Row { ..ann, manager: bo.id }
    _ = upload("personnel", [managed])
    _ = worlds.secretly_either(
      owner: admin(),
      outsiders: [person(1), anonymous()],
      first: () => {
        _ = upload("personnel", [managed, bo])
        upload("personnel", [managed])
      },
      second: () => {
        _ = upload("personnel", [managed, cy])
        _ = upload("personnel", [managed])
        upload("personnel", [managed, Row { ..cy, id: bo.id }])
      },
    )
  })
}

// Adds someone who then leaves, and holds a row that has their values under another id.
fn leave_and_hold(row: Row) -> Reply {
  _ = upload("contractor", [row])
  _ = upload("contractor", [])
  upload("contractor", [Row { ..row, id: "c9" }])
}

test "a search doesn't give away an email that a profile doesn't show" {
  set_time_limit(120s)
  two_worlds.run(with_server, worlds => {
    _ = upload("personnel", [ann, bo])
    _ = upload("contractor", [ann_as_contractor])
    _ = worlds.secretly(
      owner: importer("contractor"),
      outsiders: [person(2)],
      () => upload("contractor", [Row { ..ann_as_contractor, email: bo.email }]),
    )
    worlds.also_get(["/people?email=bo@example.com&limit=1"])
  })
}

// ## Tokens that are replaced

test "a removed person's token can be replaced, and only the new one works once they're back" {
  with_server(() => {
    _ = upload("personnel", [ann])
    leaked = person(1)
    _ = reverse_upload("personnel", 1)
    issued = admin().post("/people/1/token", "")
    expect issued.status() == 201 and admin().post("/people/2/token", "").status() == 404
    me = with_token("ann", issued.text_at("token"))
    expect leaked.get("/me").status() == 401 and me.get("/me").status() == 403

    _ = upload("personnel", [ann])
    expect leaked.get("/me").status() == 401 and me.get("/me").text_at("fields.name.value") == "Ann"
  })
}

test "a person's token can be ended whatever has become of them" {
  with_server(() => {
    var history = History { rng: random.new(4) }
    for step in 1..=20 {
      wait(1s)
      roster = history.one_of(Roster.all)
      if step % 3 == 0 { history.reverse_some(roster) } else { history.upload(roster) }
      history.replace_tokens()
    }

    expect ["active", "left", "removed"].all(state => history.seen.has(state))
  })
}

test "an upload that was waiting is refused if its token has been replaced" {
  with_server(() => {
    _ = upload("personnel", [ann])
    leaked = importer("personnel")
    statuses = tasks.map_index(3, i => {
      _ = tasks.sleep(200ms * i)
      match i {
        0 => keep_locked([:line], 1s)
        1 => return send(leaked, "personnel", []).status()
        else => return admin().post("/sources/personnel/token", "").status()
      }

      0
    })

    expect statuses[1..] == [401, 201] and is_active(1)
  })
}

test "a list's token is replaced after the upload that's being applied, and before the queued ones" {
  with_server(() => {
    (staff, leaked) = (importer("personnel"), importer("contractor"))
    (_, statuses, issued) = tasks.all(
      () => keep_locked([:listings], 50s),
      () => tasks.map_index(4, i => {
        _ = tasks.sleep(100ms * (i + 1))
        (client, source) = if i < 2 { (staff, "personnel") } else { (leaked, "contractor") }
        send(client, source, [[ann, bo, cy, di][i]]).status()
      }),
      () => {
        _ = tasks.sleep(4s)
        admin().post("/sources/contractor/token", "")
      },
    )
    expect issued.status() == 201 and statuses == [200, 200, 401, 401]
    expect send(leaked, "contractor", []).status() == 401
    expect ids_at("/sources/contractor/uploads").is_empty()
  })
}

test "a token is replaced while hundreds of the admin's own uploads are queued" {
  set_time_limit(120s)
  with_server(() => {
    _ = upload("personnel", [ann])
    _ = tasks.all(
      () => keep_locked([:listings], 10s),
      () => tasks.map_index(600, i => {
        _ = tasks.sleep(100ms + 1ms * i)
        send(admin(), "contractor", [])
      }),
      () => {
        _ = tasks.sleep(4s)
        expect admin().with_timeout(500ms).post("/people/1/token", "").end is :status(201)
      },
    )
  })
}

test "a person's token is replaced while the admin's own uploads are still arriving" {
  with_server(() => {
    _ = upload("personnel", [ann])
    slow = admin().with_slow_body(60s).with_timeout(2m)
    (statuses, issued) = tasks.all(
      () => tasks.map_index(2, i => send(slow, Roster.all[i].name, [[ann, bo][i]]).status()),
      () => {
        _ = tasks.sleep(4s)
        admin().with_timeout(500ms).post("/people/1/token", "")
      },
    )
    expect issued.end is :status(201) and statuses == [200, 200]
  })
}

// It tries every route that writes, so a new one is tried too. The database is slow, and the token
// is replaced at each point of the requests' way.
test "once a token has been replaced, nothing more is saved with it" {
  set_time_limit(120s)
  (issuer, lead) = (each("/sources/personnel/token", "/people/1/token"), 100ms * each(0..5))
  with_server(() => {
    var raced = 0
    for (method, pattern) in served_routes() {
      if method is "GET" | "HEAD" { continue }
      latest = upload("personnel", [Row { ..ann, title: pattern }]).int_at("upload_id")
      path = pattern.replace(":source", "personnel").replace(":id", "{latest}")
      holder = with_token("holder", admin().post(issuer, "").text_at("token"))
      if holder.call(method, path.replace("{latest}", "99"), "").status() == 403 { continue }
      expect_nothing_saved_late(holder, method, path, issuer, lead)
      raced += 1
    }

    expect raced > 0
  })
}

// Starts three requests at once, `lead` before their token is replaced.
fn expect_nothing_saved_late(
  holder: TestClient,
  method: Str,
  path: Str,
  issuer: Str,
  lead: Duration,
) {
  set_peer("sql", :slow(100ms))
  (statuses, when_replaced) = tasks.all(
    () => tasks.map_index(3, i => {
      body = if method == "PATCH" {
        json.object().put("phone", "{i}").finish()
      } else {
        snapshot_of([Row { ..ann, phone: "{i}" }])
      }

      holder.call(method, path, body).status()
    }),
    () => {
      _ = tasks.sleep(lead)
      expect admin().post(issuer, "").status() == 201
      stored_rows()
    },
  )
  set_peer("sql", :ok)
  expect stored_rows() == when_replaced
  expect statuses.all(
    status => status is 200 | 401 or (status == 409 and path.ends_with("reverse"))
  )
}

// ## Callers who send a great deal at once

test "people can use the directory while many uploads wait, and none of those is refused" {
  with_server(() => {
    _ = upload("personnel", [ann])
    (me, sender) = (person(1), if each(true, false) { admin() } else { importer("contractor") })
    (_, statuses, _) = tasks.all(
      () => keep_locked([:line], 2s),
      () => tasks.map_index(30, _ => {
        _ = tasks.sleep(100ms)
        send(sender, "contractor", [bo]).status()
      }),
      () => {
        _ = tasks.sleep(1s)
        expect me.with_timeout(500ms).get("/me").end is :status(200)
      },
    )
    expect statuses.all(status => status == 200)
  })
}

// Every listing is locked, so any request that needs one is slow. It tries each of the routes.
test "the admin can replace a token, whichever route someone else is flooding" {
  set_time_limit(120s)
  with_server(() => {
    _ = upload("personnel", [ann])
    for client in [person(1), importer("contractor")] {
      for (method, pattern) in served_routes() {
        path = pattern.replace(":source", "contractor").replace(":id", "1")
        body = if method == "PATCH" { "\{}" } else if method == "POST" { `{"rows":[]}` } else { "" }
        _ = tasks.all(
          () => keep_locked([:line, :listings], 2s),
          () => tasks.map_index(16, _ => {
            _ = tasks.sleep(100ms)
            client.call(method, path, body).status()
          }),
          () => {
            _ = tasks.sleep(1s)
            reply = admin().with_timeout(500ms).post("/sources/personnel/token", "")
            expect reply.end is :status(201)
          },
        )
      }
    }
  })
}

// An upload is being applied, and everyone who may work on a list has sent several requests to one
// route, which are queued or still arriving. It tries each route, so a new one is tried too.
test "a token waits for no more than the upload that's being applied, whatever else has been sent" {
  set_time_limit(120s)
  arrival = each(0s, 20s)
  with_server(() => {
    _ = upload("personnel", [ann])
    for (method, pattern) in served_routes() {
      (body, time) = if method is "GET" | "HEAD" { ("", 0s) } else { (`{"rows":[]}`, arrival) }
      (staff, leaked) = (importer("personnel"), importer("contractor"))
      senders = [(leaked, "contractor"), (staff, "personnel"), (admin(), "personnel")]
      (_, statuses, _) = tasks.all(
        () => tasks.all(
          () => keep_locked([:listings], 50s),
          () => {
            _ = tasks.sleep(100ms)
            expect send(staff, "personnel", [Row { ..ann, title: pattern }]).status() == 200
          },
        ),
        // The leaked token's come first, so one of them would be next in line.
        () => tasks.map_index(9, i => {
          _ = tasks.sleep(200ms + 10ms * i)
          (client, source) = senders[i / 3]
          path = pattern.replace(":source", source).replace(":id", "1")
          client.with_slow_body(time).with_timeout(3m).call(method, path, body).status()
        }),
        () => {
          _ = tasks.sleep(4s)
          expect admin().with_timeout(500ms).post("/people/1/token", "").end is :status(201)
          expect admin().with_timeout(47s).post("/sources/contractor/token", "").end is :status(201)
        },
      )

      // A token's third write waits for its first two, and gives up after 30 s.
      is_read = method is "GET" | "HEAD" or pattern.ends_with("previews")
      expect is_read or statuses[..3] is [403, 403, 403] | [401, 401, 401 | 503]
    }
  })
}
