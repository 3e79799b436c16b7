// The server's callers, their requests, and what the scenes read from the replies.
import json
import server/scenarios { Reply, TestClient, as_user }
import /src/main { admin_token, with_server }
import /src/model { Row }
import ./cast { ann, bo }

// ## Callers

pub fn with_token(name: Str, token: Str) -> TestClient {
  as_user(name).with_header("authorization", "Bearer {token}")
}

pub fn admin() -> TestClient { with_token("admin", admin_token) }

pub fn importer(source: Str) -> TestClient {
  with_token(source, admin().post("/sources/{source}/token", "").text_at("token"))
}

pub fn person(id: Int) -> TestClient {
  with_token("person {id}", admin().post("/people/{id}/token", "").text_at("token"))
}

// ## Uploads

pub fn snapshot_of(rows: [Row]) -> Text { json.object().put("rows", rows).finish() }

pub fn send(client: TestClient, source: Str, rows: [Row]) -> Reply {
  client.post("/sources/{source}/uploads", snapshot_of(rows))
}

pub fn upload(source: Str, rows: [Row]) -> Reply {
  reply = send(admin(), source, rows)
  expect reply.status() == 200
  reply
}

pub fn preview(source: Str, rows: [Row], client: TestClient = admin()) -> Reply {
  client.post("/sources/{source}/previews", snapshot_of(rows))
}

pub fn reverse_upload(source: Str, id: Int, client: TestClient = admin()) -> Reply {
  client.post("/sources/{source}/uploads/{id}/reverse", "")
}

pub fn report_of_upload(source: Str, id: Int) -> Text {
  admin().get("/sources/{source}/uploads/{id}").json_at("report")
}

// The counts that aren't 0, as in "created 1, held 2".
pub fn counted(reply: Reply, path: Str = "counts") -> Text {
  json.decode<Map<Text, Int>>(reply.json_at(path))
    .filter_map((name, count) => if count == 0 { none } else { "{name} {count}" })
    .join(", ")
}

// Each change in a reply's report, as in "p2 deactivated dropped".
pub fn changes_in(reply: Reply) -> List<Text> {
  List.filled_by(reply.int_at("report.changes.size"), at => {
    change = "report.changes.{at}"
    row = if reply.json_at("{change}.after") == "null" { "before" } else { "after" }
    ["{row}.id", "effect", "risk"]
      .filter(field => reply.json_at("{change}.{field}") != "null")
      .map(field => reply.text_at("{change}.{field}"))
      .join(" ")
  })
}

// ## Holds

pub fn doubts() -> List<(Text, List<Int>)> {
  items_at<model.Held>("/holds").map(hold => (copy hold.doubt, copy hold.candidates))
}

pub fn match_hold(hold_id: Int, person_id: Int) -> Reply {
  admin().post("/holds/{hold_id}/match", json.object().int("person_id", person_id).finish())
}

// ## The brake

pub fn set_limit(source: Str, limit: Int?) {
  body = json.object().put("limit", limit).finish()
  expect admin().put("/sources/{source}/limit", body).body == body
}

pub const pending_path: Str = "/sources/personnel/pending"

pub fn pending(source: Str = "personnel") -> Reply { admin().get("/sources/{source}/pending") }

pub fn approve(seal: Str, source: Str = "personnel") -> Reply {
  admin().post("/sources/{source}/pending/approve", json.object().text("seal", seal).finish())
}

pub fn expect_braked(reply: Reply, at_risk: Int, limit: Int) {
  expect reply.status() == 202
  expect reply.body == json.object().int("at_risk", at_risk).int("limit", limit).finish()
}

// Personnel's limit is 0, and its importer has sent Ann and Bo, and then Ann alone.
pub fn with_ann_alone_pending(scene: fn(TestClient)) {
  with_server(() => {
    staff = importer("personnel")
    set_limit("personnel", 0)
    expect send(staff, "personnel", [ann, bo]).status() == 200
    expect_braked(send(staff, "personnel", [ann]), 1, 0)
    scene(staff)
  })
}

// ## Looking people up

pub fn ids_at(path: Str, client: TestClient = admin()) -> List<Int> {
  reply = client.get(path)
  List.filled_by(reply.int_at("items.size"), at => reply.int_at("items.{at}.id"))
}

pub fn items_at<T: json.Json + Owned>(path: Str, client: TestClient = admin()) -> List<T> {
  json.decode<List<T>>(client.get(path).json_at("items"))
}

pub fn profile(id: Int) -> Reply { admin().get("/people/{id}") }

// A field's value and its source, as in "Ann from personnel".
pub fn shown(id: Int, field: Str) -> Text {
  reply = profile(id)
  "{reply.text_at("fields.{field}.value")} from {reply.text_at("fields.{field}.source")}"
}

pub fn is_active(id: Int) -> Bool { profile(id).json_at("is_active") == "true" }

// Their manager, as in "2 from contractor, Ann from personnel". It's the same in a list of people.
pub fn manager(id: Int, client: TestClient = admin()) -> Text? {
  reply = client.get("/people/{id}")
  page = client.get("/people?is_active={reply.json_at("is_active")}")
  expect page.body.contains(reply.body)
  if not reply.body.contains(`"manager"`) { return none }
  name = "{reply.text_at("manager.name.value")} from {reply.text_at("manager.name.source")}"
  "{reply.int_at("manager.id")} from {reply.text_at("manager.source")}, {name}"
}

// The groups and their sizes, as JSON.
pub fn groups() -> Text { admin().get("/groups").json_at("items") }

pub fn everything_shown() -> List<Text> {
  ["/people", "/people?is_active=false", "/groups", "/holds"].map(
    path => admin().get(path).json_at("items")
  )
}
