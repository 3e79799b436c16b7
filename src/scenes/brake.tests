// Uploads that would drop or replace too many people.
import json
import server/scenarios { Reply, kill, start }
import /src/main { with_server }
import /src/model { Row }
import ./helpers/calls {
  admin, approve, changes_in, counted, expect_braked, ids_at, importer, is_active, match_hold,
  pending, pending_path, person, preview, profile, report_of_upload, reverse_upload, send,
  set_limit, shown, upload, with_ann_alone_pending,
}
import ./helpers/cast { ann, bo, cy, di, plain_row, zed }
import ./helpers/stored { stored_rows }

with main

// ## Limits

test "each list has its own limit, which is a whole number or null" {
  with_server(() => {
    path = "/sources/personnel/limit"
    expect admin().get(path).body == `{"limit":null}`
    set_limit("personnel", 0)
    for body in [`{"limit":-1}`, `{"limit":1.5}`, `{"limit":"5"}`, `{}`] {
      expect admin().put(path, body).status() == 400
    }

    expect importer("personnel").get(path).body == `{"limit":0}`
    expect admin().get("/sources/contractor/limit").body == `{"limit":null}`
    expect admin().put("/sources/payroll/limit", `{"limit":1}`).status() == 404

    set_limit("personnel", none)
    expect admin().get(path).body == `{"limit":null}`
  })
}

test "a leaver's id that comes back with someone else's row needs approval" {
  with_server(() => {
    _ = upload("personnel", [ann])
    _ = upload("personnel", [])
    set_limit("personnel", 0)

    as_bo = preview("personnel", [plain_row("p1", "Bo", "bo")])
    expect as_bo.json_at("needs_approval") == "true"
    expect changes_in(as_bo) == ["p1 reactivated replaced"]
    expect as_bo.json_at("report.changes.0.before") == json.encode(ann)

    as_ann = preview("personnel", [ann])
    expect as_ann.json_at("needs_approval") == "false" and changes_in(as_ann) == ["p1 reactivated"]
    expect as_ann.json_at("report.changes.0.before") == json.encode(ann)
    expect as_ann.json_at("report.changes.0.after") == json.encode(ann)
  })
}

test "an export that was cut short waits, until the list's next valid upload" {
  set_time_limit(120s)
  with_server(() => {
    everyone = List.filled_by(2000, n => plain_row("p{n}", "Person {n}", "m{n}"))
    set_limit("personnel", 100)
    _ = upload("personnel", everyone)
    expect_braked(send(admin(), "personnel", everyone[..50]), 1950, 100)
    expect ids_at("/people?is_active=false").is_empty()
    expect ids_at("/sources/personnel/uploads") == [1]

    (seal, before) = (pending().text_at("seal"), stored_rows())
    expect_braked(send(admin(), "personnel", everyone[..50]), 1950, 100)
    expect pending().text_at("seal") == seal and stored_rows() == before
    kill()
    start([])
    expect pending().text_at("seal") == seal
    expect preview("personnel", everyone).status() == 200 and pending().text_at("seal") == seal
    expect send(admin(), "personnel", [plain_row("p1", " ", "m1")]).status() == 400
    expect pending().text_at("seal") == seal

    expect upload("personnel", everyone).json_at("upload_id") == "null"
    expect pending().status() == 404
    expect_braked(send(admin(), "personnel", everyone[..1899]), 101, 100)
    expect counted(upload("personnel", everyone[..1900])) == "deactivated 100"
    expect pending().status() == 404
  })
}

test "an export whose ids have shifted waits, but swapped emails and new names don't" {
  with_server(() => {
    set_limit("personnel", 1)
    _ = upload("personnel", [ann, bo, cy])
    as_ann = person(1)
    shifted = [plain_row("p1", "Bo", "bo"), plain_row("p2", "Cy", "cy")]
    expect_braked(send(admin(), "personnel", shifted), 3, 1)
    expect changes_in(pending())
      == ["p1 updated replaced", "p2 updated replaced", "p3 deactivated dropped"]
    expect as_ann.get("/me").text_at("fields.name.value") == "Ann"

    applied = upload("personnel", [
      plain_row("p1", "Ann", "bo"),
      plain_row("p2", "BO", "ann"),
      plain_row("p3", "Cyrus", "cy"),
    ])
    expect counted(applied) == "updated 3"
    expect admin().get("/sources/personnel/uploads/2").int_at("report.at_risk") == 0
  })
}

test "a decision works on the last snapshot that was applied, and isn't braked" {
  with_server(() => {
    (held, sue) = (plain_row("c9", "Bob", "bob"), plain_row("c2", "Sue", "sue"))
    set_limit("contractor", 0)
    _ = upload("contractor", [plain_row("c1", "Robert", "bob"), sue])
    expect counted(upload("contractor", [held, sue])) == "held 1"
    expect_braked(send(admin(), "contractor", [held]), 1, 0)
    expect pending("contractor").int_at("report.holds.size") == 1

    expect admin().post("/holds/1/create", "").status() == 200
    expect ids_at("/people") == [2, 3] and ids_at("/people?is_active=false") == [1]
    waiting = pending("contractor")
    expect counted(waiting, "report.counts") == "deactivated 1"
    expect changes_in(waiting) == ["c2 deactivated dropped"]
    expect waiting.json_at("report.holds") == "[]"
  })
}

test "an importer's reversal isn't braked, even if it empties the list" {
  with_server(() => {
    staff = importer("personnel")
    set_limit("personnel", 0)
    expect counted(send(staff, "personnel", [ann, bo])) == "created 2"
    expect_braked(send(staff, "personnel", []), 2, 0)

    expect reverse_upload("personnel", 1, staff).status() == 200
    expect ids_at("/people").is_empty() and ids_at("/people?is_active=false").is_empty()
    waiting = pending()
    expect changes_in(waiting).is_empty() and waiting.int_at("report.at_risk") == 0
  })
}

// ## Held rows that would replace someone

// Each hold's risk in a report, as JSON.
fn hold_risks(reply: Reply) -> List<Text> {
  List.filled_by(reply.int_at("report.holds.size"), at => reply.json_at("report.holds.{at}.risk"))
}

test "held rows that one decision could replace a whole list with need approval" {
  with_server(() => {
    _ = upload("personnel", List.filled_by(5, n => plain_row("p{n + 1}", "N{n + 1}", "e{n + 1}")))
    _ = upload("contractor", [plain_row("c1", "N6", "e6")])
    set_limit("personnel", 4)

    shifted = List.filled_by(5, n => plain_row("p{n + 1}", "N{n + 2}", "e{n + 2}"))
    seen = preview("personnel", shifted)
    expect seen.int_at("report.at_risk") == 5 and seen.json_at("needs_approval") == "true"
    expect changes_in(seen).is_empty() and hold_risks(seen) == List.filled(5, `"replaced"`)

    expect_braked(send(admin(), "personnel", shifted), 5, 4)
    expect ids_at("/holds").is_empty()
    expect counted(approve(pending().text_at("seal"))) == "held 5"
    expect upload("personnel", shifted).json_at("upload_id") == "null"

    expect admin().get("/holds").text_at("items.4.row.id") == "p5"
    expect match_hold(5, 5).status() == 200 and ids_at("/holds").is_empty()
    for id in 1..=5 { expect shown(id, "name") == "N{id + 1} from personnel" }
  })
}

test "a held row is at risk once for each id, name and email that would replace someone" {
  with_server(() => {
    _ = upload("personnel", [ann])
    _ = upload("contractor", [zed])
    set_limit("personnel", 0)
    expect counted(upload("personnel", [plain_row("p1", "Ann", "zed")])) == "held 1"
    expect hold_risks(admin().get("/sources/personnel/uploads/3")) == ["null"]

    as_zed = plain_row("p1", "Zed", "zed")
    expect_braked(send(admin(), "personnel", [as_zed]), 1, 0)
    expect approve(pending().text_at("seal")).status() == 200
    expect counted(upload("personnel", [Row { ..as_zed, title: "Chef" }])) == "held 1"
    expect admin().get("/sources/personnel/uploads/5").int_at("report.at_risk") == 0
    expect_braked(send(admin(), "personnel", [Row { ..as_zed, name: "ZED" }]), 1, 0)

    // Once its email is free, it's a change like any other.
    _ = upload("contractor", [])
    expect changes_in(preview("personnel", [as_zed])) == ["p1 updated replaced"]
  })
}

// ## Pending snapshots

test "a snapshot that's braked takes the place of the one that was pending" {
  with_ann_alone_pending(staff => {
    expect_braked(send(staff, "personnel", [bo]), 1, 0)
    expect changes_in(pending()) == ["p1 deactivated dropped"]
  })
}

test "changing the limit leaves a snapshot pending" {
  with_ann_alone_pending(staff => {
    set_limit("personnel", none)
    expect pending().status() == 200 and is_active(2)
    expect counted(send(staff, "personnel", [ann])) == "deactivated 1"
  })
}

test "a pending snapshot can be discarded, once" {
  with_ann_alone_pending(staff => {
    expect staff.delete(pending_path).status() == 204
    expect staff.delete(pending_path).status() == 404 and pending().status() == 404
    expect is_active(2)
  })
}

test "a list's new token discards its pending snapshot, and nothing of the other list's does" {
  with_ann_alone_pending(_ => {
    expect send(importer("contractor"), "contractor", [cy, di]).status() == 200
    expect admin().delete("/sources/contractor/pending").status() == 404
    expect pending().status() == 200

    _ = importer("personnel")
    expect pending().status() == 404 and is_active(2)
  })
}

test "a list's first token discards its pending snapshot too, and leaves its limit" {
  with_server(() => {
    _ = upload("contractor", [Row { ..di, id: "c1" }])
    set_limit("contractor", 0)
    expect_braked(send(admin(), "contractor", []), 1, 0)

    _ = importer("contractor")
    expect pending("contractor").status() == 404 and is_active(1)
    expect admin().get("/sources/contractor/limit").body == `{"limit":0}`
  })
}

test "an upload that's repeated under its idempotency key gets its first reply, braked or not" {
  with_ann_alone_pending(staff => {
    everyone = [ann, bo, cy, di]
    for (key, rows, status) in [("first", everyone[..0], 202), ("second", everyone[..], 200)] {
      keyed = staff.with_header("idempotency-key", key)
      first = send(keyed, "personnel", rows)
      again = send(keyed, "personnel", rows)
      expect (first.status(), again.status()) == (status, status) and again.body == first.body
    }
  })
}

// ## Approval

test "an approved snapshot is an ordinary upload, and isn't pending again once it's reversed" {
  with_server(() => {
    set_limit("personnel", 0)
    _ = upload("personnel", [ann, bo])
    expect_braked(send(admin(), "personnel", [ann]), 1, 0)
    sealed = pending()
    approved = approve(sealed.text_at("seal"))
    expect approved.status() == 200 and counted(approved) == "deactivated 1"
    id = approved.int_at("upload_id")
    expect report_of_upload("personnel", id) == sealed.json_at("report")
    expect approve(sealed.text_at("seal")).status() == 404
    expect upload("personnel", [ann]).json_at("upload_id") == "null"

    expect reverse_upload("personnel", id).status() == 200
    expect is_active(2) and pending().status() == 404
    expect_braked(send(admin(), "personnel", [ann]), 1, 0)
  })
}

test "a seal lasts until its report changes" {
  with_ann_alone_pending(_ => {
    seal = pending().text_at("seal")
    _ = upload("contractor", [zed])
    expect pending().text_at("seal") == seal

    _ = upload("contractor", [zed, plain_row("c2", "Bo", "bo")])
    before = stored_rows()
    for wrong in [seal, "", "\0"] {
      refused = approve(wrong)
      expect refused.status() == 409 and refused.text_at("code") == "report_changed"
    }

    expect stored_rows() == before
    expect profile(2).json_at("listed_by") == `["personnel","contractor"]`
    expect changes_in(pending()) == ["p2 updated dropped"]
    expect counted(approve(pending().text_at("seal"))) == "updated 1"
    expect is_active(2) and profile(2).json_at("listed_by") == `["contractor"]`
  })
}

test "a seal doesn't approve another snapshot that has the same counts" {
  with_ann_alone_pending(staff => {
    expect_braked(send(staff, "personnel", [Row { ..ann, title: "Cook" }]), 1, 0)
    seal = pending().text_at("seal")
    expect_braked(send(staff, "personnel", [Row { ..ann, title: "Boss" }]), 1, 0)
    expect approve(seal).status() == 409 and is_active(2)
  })
}

test "a pending snapshot that a reversal has left with nothing to do is approved as no upload" {
  with_server(() => {
    set_limit("personnel", 0)
    _ = upload("personnel", [ann])
    _ = upload("personnel", [ann, bo])
    expect_braked(send(admin(), "personnel", [ann]), 1, 0)
    expect reverse_upload("personnel", 2).status() == 200
    expect approve(pending().text_at("seal")).json_at("upload_id") == "null"
    expect pending().status() == 404
  })
}
