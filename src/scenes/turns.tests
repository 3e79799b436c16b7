// Who waits for whom, when a great deal is sent at once.
import tasks
import server/scenarios { served_routes }
import /src/main { with_server }
import /src/model { Row }
import /src/sources { Roster }
import ./helpers/calls { admin, ids_at, importer, person, send, snapshot_of, upload }
import ./helpers/cast { ann, bo, cy, di }
import ./helpers/stored { keep_locked }

with main

test "people can use the directory while many uploads wait, and none of those is refused" {
  with_server(() => {
    _ = upload("personnel", [ann])
    (me, sender) = (person(1), if each(true, false) { admin() } else { importer("contractor") })
    (_, statuses, _) = tasks.all(
      () => keep_locked([:line], 2s),
      () => tasks.map_index(30, _ => {
        _ = tasks.sleep(100ms)
        send(sender, "contractor", [bo]).status()
      }),
      () => {
        _ = tasks.sleep(1s)
        expect me.with_timeout(500ms).get("/me").end is :status(200)
      },
    )
    expect statuses.all(status => status == 200)
  })
}

test "a request that's queued behind two of its caller's gets 503 after 30 seconds" {
  (route, status) = each(("uploads", 200), ("previews", 200), ("token", 201))
  with_server(() => {
    _ = upload("personnel", [ann])
    (_, _, replies) = tasks.all(
      () => keep_locked([:listings], 50s),
      () => {
        _ = tasks.sleep(100ms)
        send(importer("personnel"), "personnel", [ann])
      },
      () => tasks.map_index(3, i => {
        _ = tasks.sleep(1s + 100ms * i)
        began = Clock.now()
        reply = admin().with_timeout(2m).post("/sources/contractor/{route}", snapshot_of([]))
        (reply.status(), (Clock.now() - began).seconds())
      }),
    )
    expect replies.map(reply => reply.0) == [status, status, 503] and replies[2].1 == 30
  })
}

// ## Replacing a token

test "a list's token is replaced after the upload that's being applied, and before the queued ones" {
  with_server(() => {
    (staff, leaked) = (importer("personnel"), importer("contractor"))
    (_, statuses, issued) = tasks.all(
      () => keep_locked([:listings], 50s),
      () => tasks.map_index(4, i => {
        _ = tasks.sleep(100ms * (i + 1))
        (client, source) = if i < 2 { (staff, "personnel") } else { (leaked, "contractor") }
        send(client, source, [[ann, bo, cy, di][i]]).status()
      }),
      () => {
        _ = tasks.sleep(4s)
        admin().post("/sources/contractor/token", "")
      },
    )
    expect issued.status() == 201 and statuses == [200, 200, 401, 401]
    expect send(leaked, "contractor", []).status() == 401
    expect ids_at("/sources/contractor/uploads").is_empty()
  })
}

test "a token is replaced while hundreds of the admin's own uploads are queued" {
  set_time_limit(120s)
  with_server(() => {
    _ = upload("personnel", [ann])
    _ = tasks.all(
      () => keep_locked([:listings], 10s),
      () => tasks.map_index(600, i => {
        _ = tasks.sleep(100ms + 1ms * i)
        send(admin(), "contractor", [])
      }),
      () => {
        _ = tasks.sleep(4s)
        expect admin().with_timeout(500ms).post("/people/1/token", "").end is :status(201)
      },
    )
  })
}

test "a person's token is replaced while the admin's own uploads are still arriving" {
  with_server(() => {
    _ = upload("personnel", [ann])
    slow = admin().with_slow_body(60s).with_timeout(2m)
    (statuses, issued) = tasks.all(
      () => tasks.map_index(2, i => send(slow, Roster.all[i].name, [[ann, bo][i]]).status()),
      () => {
        _ = tasks.sleep(4s)
        admin().with_timeout(500ms).post("/people/1/token", "")
      },
    )
    expect issued.end is :status(201) and statuses == [200, 200]
  })
}

// Every listing is locked, so any request that needs one is slow. It tries each of the routes.
test "the admin can replace a token, whichever route someone else is flooding" {
  set_time_limit(120s)
  with_server(() => {
    _ = upload("personnel", [ann])
    for client in [person(1), importer("contractor")] {
      for (method, pattern) in served_routes() {
        path = pattern.replace(":source", "contractor").replace(":id", "1")
        body = if method == "PATCH" { "\{}" } else if method == "POST" { `{"rows":[]}` } else { "" }
        _ = tasks.all(
          () => keep_locked([:line, :listings], 2s),
          () => tasks.map_index(16, _ => {
            _ = tasks.sleep(100ms)
            client.call(method, path, body).status()
          }),
          () => {
            _ = tasks.sleep(1s)
            reply = admin().with_timeout(500ms).post("/sources/personnel/token", "")
            expect reply.end is :status(201)
          },
        )
      }
    }
  })
}

// An upload is being applied, and everyone who may work on a list has sent several requests to one
// route, which are queued or still arriving. It tries each route, so a new one is tried too.
test "a token waits for no more than the upload that's being applied, whatever else has been sent" {
  set_time_limit(120s)
  arrival = each(0s, 20s)
  with_server(() => {
    _ = upload("personnel", [ann])
    for (method, pattern) in served_routes() {
      (body, time) = if method is "GET" | "HEAD" { ("", 0s) } else { (`{"rows":[]}`, arrival) }
      (staff, leaked) = (importer("personnel"), importer("contractor"))
      senders = [(leaked, "contractor"), (staff, "personnel"), (admin(), "personnel")]
      (_, statuses, _) = tasks.all(
        () => tasks.all(
          () => keep_locked([:listings], 50s),
          () => {
            _ = tasks.sleep(100ms)
            expect send(staff, "personnel", [Row { ..ann, title: pattern }]).status() == 200
          },
        ),
        // The leaked token's come first, so one of them would be next in line.
        () => tasks.map_index(9, i => {
          _ = tasks.sleep(200ms + 10ms * i)
          (client, source) = senders[i / 3]
          path = pattern.replace(":source", source).replace(":id", "1")
          client.with_slow_body(time).with_timeout(3m).call(method, path, body).status()
        }),
        () => {
          _ = tasks.sleep(4s)
          expect admin().with_timeout(500ms).post("/people/1/token", "").end is :status(201)
          expect admin().with_timeout(47s).post("/sources/contractor/token", "").end is :status(201)
        },
      )

      // A token's third write waits for its first two, and gives up after 30 s.
      is_read = method is "GET" | "HEAD" or pattern.ends_with("previews")
      expect is_read or statuses[..3] is [403, 403, 403] | [401, 401, 401 | 503]
    }
  })
}
