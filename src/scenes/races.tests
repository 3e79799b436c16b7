// Callers at once, and failures partway through a request.
import tasks
import server/scenarios { Reply, becomes_true, set_peer }
import server/test_db
import /src/main { with_server }
import /src/model { Row }
import ./helpers/calls {
  admin, approve, expect_braked, ids_at, importer, is_active, pending, pending_path, person,
  profile, report_of_upload, reverse_upload, send, set_limit, shown, upload, with_ann_alone_pending,
}
import ./helpers/cast { ann, ann_as_contractor, bo, cy, di, doubtful_ann, plain_row }
import ./helpers/stored { keep_locked }

with main

// ## Callers at once

// Starts `first`, and `lead` later starts `second`, while the database is slow.
fn overlap(
  lead: Duration,
  first: concurrent fn() -> Reply,
  second: concurrent fn() -> Reply,
) -> (Reply, Reply) {
  set_peer("sql", :slow(100ms))
  replies = tasks.all(
    () => {
      _ = tasks.sleep(1s)
      first()
    },
    () => {
      _ = tasks.sleep(1s + lead)
      second()
    },
  )
  set_peer("sql", :ok)
  replies
}

test "when both lists send the same person at once, twice, there's one person" {
  with_server(() => {
    _ = tasks.map_index(4, i => {
      if i % 2 == 0 {
        upload("personnel", [ann])
      } else {
        upload("contractor", [ann_as_contractor])
      }
    })

    expect ids_at("/people") == [1] and profile(1).int_at("listed_by.size") == 2
    expect test_db.rows("select id from upload").size == 2
  })
}

test "of two decisions or reversals at once, one is refused" {
  with_server(() => {
    _ = upload("personnel", [ann])
    _ = upload("contractor", [doubtful_ann])
    expect tasks.map_index(2, _ => admin().post("/holds/1/create", "").status()).sorted()
      == [200, 404]
    expect ids_at("/people") == [1, 2]
    expect tasks.map_index(2, _ => reverse_upload("contractor", 2).status()).sorted() == [200, 409]
  })
}

test "edits and an upload at once all take effect" {
  with_server(() => {
    _ = upload("personnel", [ann])
    me = person(1)
    statuses = tasks.map_index(3, i => match i {
      0 => me.patch("/me", `{"phone":"200"}`).status()
      1 => me.patch("/me", `{"location":"Leeds"}`).status()
      else => send(admin(), "personnel", [Row { ..ann, title: "Manager", phone: "100" }]).status()
    })

    expect statuses == [200, 200, 200] and shown(1, "title") == "Manager from personnel"
    expect shown(1, "phone") == "200 from self" and shown(1, "location") == "Leeds from self"
  })
}

test "an edit's reply has the right manager, while an upload renumbers them" {
  set_time_limit(120s)
  with_server(() => {
    _ = upload("personnel", [ann, Row { ..bo, manager: "p1" }])
    me = person(2)
    renumbered = [Row { ..ann, id: "p9" }, Row { ..bo, title: "Cook", manager: "p9" }]
    var saw_upload = Set<Bool>()
    for step in 0..30 {
      (_, edited) =
        overlap(100ms * step, () => upload("personnel", renumbered), () => me.patch("/me", "\{}"))
      expect edited.int_at("manager.id") == 1
      saw_upload.add(edited.body.contains("Cook"))
      expect reverse_upload("personnel", ids_at("/sources/personnel/uploads")[0]).status() == 200
    }

    expect saw_upload.size == 2
  })
}

test "an approval applies just what was sealed, or nothing, whatever else is sent at once" {
  set_time_limit(120s)
  rival = each(0..5)
  var statuses = Set<Int>()
  for lead in [-900ms, -300ms, 0ms, 300ms, 900ms] {
    with_ann_alone_pending(staff => {
      sealed = pending()
      (approved, other) = overlap(
        lead,
        () => approve(sealed.text_at("seal")),
        () => match rival {
          0 => send(staff, "personnel", [])
          1 => upload("contractor", [plain_row("c2", "Bo", "bo")])
          2 => staff.delete(pending_path)
          3 => admin().post("/sources/personnel/token", "")
          else => approve(sealed.text_at("seal"))
        },
      )

      statuses.add(approved.status())
      approvals = [approved, other].count(reply => reply.body.contains(`"deactivated":1`))
      ids = ids_at("/sources/personnel/uploads")
      expect ids.size == 1 + approvals and approvals <= 1 and is_active(1)
      if approvals == 1 {
        expect report_of_upload("personnel", ids[0]) == sealed.json_at("report")
      } else {
        expect profile(2).text_at("listed_by.0") == "personnel"
      }
    })
  }

  expect statuses == Set.of([200, if rival < 2 { 409 } else { 404 }])
}

test "a snapshot that's sent as its token is replaced is never left pending" {
  with_ann_alone_pending(_ => {
    var statuses = Set<Int>()
    for step in 0..12 {
      leaked = importer("personnel")
      (sent, _) = overlap(
        100ms * step,
        () => send(leaked, "personnel", []),
        () => admin().post("/sources/personnel/token", ""),
      )
      statuses.add(sent.status())
      expect pending().status() == 404
    }

    expect statuses == Set.of([202, 401])
  })
}

test "a replaced token can't discard a snapshot, even by a request that was waiting" {
  with_ann_alone_pending(leaked => {
    (_, refused, _) = tasks.all(
      () => keep_locked([:line], 1s),
      () => {
        _ = tasks.sleep(200ms)
        leaked.delete(pending_path)
      },
      () => {
        _ = tasks.sleep(400ms)
        _ = importer("personnel")
        send(admin(), "personnel", [])
      },
    )
    expect refused.status() == 401 and pending().status() == 200
  })
}

test "an upload that was waiting is held to the limit as it is in its turn" {
  with_server(() => {
    _ = upload("personnel", [ann, bo, cy, di])
    (_, sent, _) = tasks.all(
      () => keep_locked([:line], 1s),
      () => {
        _ = tasks.sleep(200ms)
        send(admin(), "personnel", [])
      },
      () => {
        _ = tasks.sleep(400ms)
        set_limit("personnel", 3)
      },
    )
    expect_braked(sent, 4, 3)
  })
}

// ## Failures

test "an upload is saved whole or not at all, whatever fails" {
  set_time_limit(120s)
  with_server(() => {
    _ = upload("personnel", [ann, bo])
    rows = [Row { ..ann, email: bo.email }, Row { ..cy, groups: ["web"] }]
    _ = simulate(() => send(admin(), "personnel", rows))
    expect becomes_true(5m, () => admin().get("/people").end is :status(200))
    was_saved = not test_db.rows("select id from upload where created = 1").is_empty()
    expect is_active(2) != was_saved
      and ids_at("/people?email=cy@example.com").is_empty() != was_saved
    expect ids_at("/people?email=bo@example.com") == if was_saved { [1] } else { [2] }

    _ = upload("personnel", rows)
    expect test_db.rows("select id from upload").size == 2 and ids_at("/people").size == 2
  })
}

test "an approval is saved whole or not at all, whatever fails" {
  set_time_limit(120s)
  with_ann_alone_pending(_ => {
    sealed = pending()
    _ = simulate(() => approve(sealed.text_at("seal")))
    expect becomes_true(5m, () => admin().get("/people").end is :status(200))
    if is_active(2) { expect approve(sealed.text_at("seal")).status() == 200 }
    [latest, _] = ids_at("/sources/personnel/uploads") else panic("it was applied once")
    expect report_of_upload("personnel", latest) == sealed.json_at("report")
    expect not is_active(2) and pending().status() == 404
  })
}
