// Handing out tokens, and what becomes of one that's replaced.
import json
import random
import tasks
import server/scenarios { TestClient, anonymous, served_routes, set_peer, wait }
import /src/main { with_server }
import /src/model { Row }
import /src/sources { Roster }
import ./helpers/calls {
  admin, importer, is_active, person, reverse_upload, send, snapshot_of, upload, with_token,
}
import ./helpers/cast { ann }
import ./helpers/history { History }
import ./helpers/stored { keep_locked, stored_rows }

with main

test "only the admin hands out tokens, and a new token ends the last one" {
  with_server(() => {
    first = importer("personnel")
    expect anonymous().post("/sources/personnel/token", "").status() == 401
    expect first.post("/sources/personnel/token", "").status() == 403
    expect admin().post("/sources/payroll/token", "").status() == 404
    _ = importer("personnel")
    expect first.post("/sources/personnel/token", "").status() == 401
  })
}

test "a removed person's token can be replaced, and only the new one works once they're back" {
  with_server(() => {
    _ = upload("personnel", [ann])
    leaked = person(1)
    _ = reverse_upload("personnel", 1)
    issued = admin().post("/people/1/token", "")
    expect issued.status() == 201 and admin().post("/people/2/token", "").status() == 404
    me = with_token("ann", issued.text_at("token"))
    expect leaked.get("/me").status() == 401 and me.get("/me").status() == 403

    _ = upload("personnel", [ann])
    expect leaked.get("/me").status() == 401 and me.get("/me").text_at("fields.name.value") == "Ann"
  })
}

test "a person's token can be ended whatever has become of them" {
  with_server(() => {
    var history = History { rng: random.new(4) }
    for step in 1..=20 {
      wait(1s)
      roster = history.one_of(Roster.all)
      if step % 3 == 0 { history.reverse_some(roster) } else { history.upload(roster) }
      history.replace_tokens()
    }

    expect ["active", "left", "removed"].all(state => history.seen.has(state))
  })
}

test "an upload that was waiting is refused if its token has been replaced" {
  with_server(() => {
    _ = upload("personnel", [ann])
    leaked = importer("personnel")
    statuses = tasks.map_index(3, i => {
      _ = tasks.sleep(200ms * i)
      match i {
        0 => keep_locked([:line], 1s)
        1 => return send(leaked, "personnel", []).status()
        else => return admin().post("/sources/personnel/token", "").status()
      }

      0
    })

    expect statuses[1..] == [401, 201] and is_active(1)
  })
}

// Starts three requests at once, `lead` before their token is replaced.
fn expect_nothing_saved_late(
  holder: TestClient,
  method: Str,
  path: Str,
  issuer: Str,
  lead: Duration,
) {
  set_peer("sql", :slow(100ms))
  (statuses, when_replaced) = tasks.all(
    () => tasks.map_index(3, i => {
      body = if method == "PATCH" {
        json.object().put("phone", "{i}").finish()
      } else {
        snapshot_of([Row { ..ann, phone: "{i}" }])
      }

      holder.call(method, path, body).status()
    }),
    () => {
      _ = tasks.sleep(lead)
      expect admin().post(issuer, "").status() == 201
      stored_rows()
    },
  )
  set_peer("sql", :ok)
  expect stored_rows() == when_replaced
  expect statuses.all(
    status => status is 200 | 401 or (status == 409 and path.ends_with("reverse"))
  )
}

// It tries every route that writes, so a new one is tried too. The database is slow, and the token
// is replaced at each point of the requests' way.
test "once a token has been replaced, nothing more is saved with it" {
  set_time_limit(120s)
  (issuer, lead) = (each("/sources/personnel/token", "/people/1/token"), 100ms * each(0..5))
  with_server(() => {
    var raced = 0
    for (method, pattern) in served_routes() {
      if method is "GET" | "HEAD" { continue }
      latest = upload("personnel", [Row { ..ann, title: pattern }]).int_at("upload_id")
      path = pattern.replace(":source", "personnel").replace(":id", "{latest}")
      holder = with_token("holder", admin().post(issuer, "").text_at("token"))
      if holder.call(method, path.replace("{latest}", "99"), "").status() == 403 { continue }
      expect_nothing_saved_late(holder, method, path, issuer, lead)
      raced += 1
    }

    expect raced > 0
  })
}
