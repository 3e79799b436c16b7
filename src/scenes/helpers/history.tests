// Takes random steps on both the server and the plain model, and expects them to agree. There are
// few ids, names and emails, so they're reused all the time, and a snapshot is usually a few edits
// of an earlier one.
import json
import random
import server/scenarios { Reply, TestClient, wait }
import /src/model { Choice, Model, Row }
import /src/sources { Roster }
import ./calls {
  admin, approve, expect_braked, items_at, match_hold, pending, person, preview, reverse_upload,
  send, set_limit, upload,
}
import ./stored { saved_ids }

pub data History {
  rng: random.Rng,
  manager_rng: random.Rng = random.new(0),  // It's apart, so that managers don't steer a history.
  is_roomy: Bool = false,  // Ids and emails are seldom reused, except by copying a row.
  model: Model = Model.new(),
  sent: List<List<Row>> = [],
  clients: Map<Int, TestClient> = Map(),
  seals: Map<Text, Text> = Map(),           // by report
  reports: List<(Roster, Int, Text)> = [],  // each upload's list, id and report
  seen: Set<Text> = Set(),                  // the kinds of thing that have happened
}

// ## Drawing a snapshot

pub fn History.one_of<T: Copy>(edit self, choices: [T]) -> T { choices[@rng.below(choices.size)] }

fn History.value(edit self, kind: Str) -> Text? {
  if @rng.below(3) == 0 { none } else { "{kind} {@rng.below(2)}" }
}

fn History.row(edit self) -> Row {
  Row {
    id: "{@rng.below(12)}",
    name: @one_of<Text>(["Ann", "ANN", "Zoë"]),
    email: "é{@rng.below(7)}@example.com",
    title: @value("title"),
    department: @value("department"),
    agency: @value("agency"),
    phone: @value("phone"),
    groups: @one_of<List<Text>>([[], ["ops"], ["außen", "ops"]]),
  }
}

// One edit of the list's last snapshot, whose email is new or comes from the other list.
fn History.roomy_snapshot(edit self, roster: Roster) -> List<Row> {
  var rows = @model.sheet(roster).rows
  var drawn = Row { ..@row(), id: "n{@sent.size}", email: "n{@sent.size}@example.com" }
  others = @model.sheet(Roster.all[1 - Int(roster)]).rows
    .filter(other => rows.all(row => row.email != other.email))
  if not others.is_empty() and @rng.below(3) > 0 {
    copied = @one_of(others)
    (drawn.email, drawn.name) = (copied.email, @one_of([copied.name, drawn.name]))
  }

  @rng.shuffle(edit rows)
  if rows.size < 3 { return rows + [drawn] }
  match @rng.below(6) {
    0 => _ = rows.pop()
    1 | 2 => rows[0] = drawn
    else => rows[0].email = "n{@sent.size}@example.com"
  }

  rows
}

// Some rows get another manager: nobody, or an id that either list has had.
pub fn History.snapshot(edit self, roster: Roster) -> List<Row> {
  var rows = @drawn_rows(roster)
  known = Roster.all.flat_map(list => @model.sheet(list).seats.map((_, seat) => copy seat.row.id))
  for edit row in rows {
    if @manager_rng.below(4) == 0 { row.manager = known.get(@manager_rng.below(known.size + 1)) }
  }

  rows
}

fn History.drawn_rows(edit self, roster: Roster) -> List<Row> {
  if @is_roomy { return @roomy_snapshot(roster) }
  if not @sent.is_empty() and @rng.below(4) == 0 { return @one_of(@sent) }
  var rows = @model.sheet(roster).rows
  for _ in 0..1 + @rng.below(3) {
    drawn = @row()
    if rows.size < 2 {
      rows.push(drawn)
      continue
    }

    @rng.shuffle(edit rows)
    match @rng.below(10) {
      0 | 1 => rows.push(drawn)
      2 => _ = rows.pop()
      3 => rows[0].id = drawn.id
      4 => rows[0].email = drawn.email
      5 => rows[0] = Row { ..drawn, id: rows[0].id, email: rows[0].email }
      6 => rows.edit_two(0, 1, (first, second) => swap(edit first.email, edit second.email))
      7 => for edit row in rows { row.id = @row().id }
      else => {
        // Someone gets a new email, and a row that once had their old one comes back.
        earlier = @sent.flat_map(sent => sent.filter(row => row.email == rows[0].email))
        if not earlier.is_empty() { rows.push(@one_of(earlier)) }
        rows[0].email = drawn.email
      }
    }
  }

  var valid = List<Row>()
  for row in rows {
    if not valid.any(other => other.id == row.id or other.email == row.email) { valid.push(row) }
  }

  valid
}

// ## Steps

// Previews a snapshot and sends it. If it's applied, it's sent again.
pub fn History.upload(edit self, roster: Roster) {
  rows = @snapshot(roster)
  @sent.push(rows)
  expected = @model.report(roster, rows)
  needs_approval = @model.needs_approval(roster, rows)
  expect preview(roster.name, rows).body
    == json.object().put("report", expected).put("needs_approval", needs_approval).finish()
  @seen.extend(expected.changes.map(change => "{change.effect} {change.risk else "safely"}"))
  @seen.extend(expected.holds.map(hold => "held {hold.risk else "safely"}"))

  wait(1s)
  reply = send(admin(), roster.name, rows)
  if needs_approval {
    expect_braked(reply, expected.at_risk, @model.limits.get(roster) else panic("it has one"))
    @model.pending[roster] = rows
  } else {
    @expect_applied(roster, rows, reply)
    @expect_repeat_changes_nothing(roster)
  }
}

fn History.expect_applied(edit self, roster: Roster, rows: [Row], reply: Reply) {
  expected = @model.report(roster, rows)
  upload_id = reply.json_at("upload_id").to_int()
  (counts, has_changed) = @model.upload(roster, rows, upload_id, saved_ids(roster))
  expect reply.status() == 200 and reply.json_at("counts") == json.encode(counts)
  expect counts == expected.counts and (upload_id is not none) == has_changed
  if upload_id is some(id) { @reports.push((roster, id, json.encode(expected))) }
}

fn History.expect_repeat_changes_nothing(self, roster: Roster) {
  expect upload(roster.name, @model.sheet(roster).rows.reversed()).json_at("upload_id") == "null"
}

pub fn History.set_limit(edit self, roster: Roster, limit: Int) {
  set_limit(roster.name, limit)
  @model.limits[roster] = limit
}

// It sends the report's seal, or any that has been seen.
pub fn History.approve(edit self, roster: Roster) {
  rows = copy @model.pending.get(roster) else {
    expect approve("", roster.name).status() == 404
    return
  }

  right = pending(roster.name).text_at("seal")
  seal = @one_of([right, @one_of(@seals.values())])
  reply = approve(seal, roster.name)
  if seal == right { @expect_applied(roster, rows, reply) } else { expect reply.status() == 409 }
  @seen.add("approval {reply.status()}")
}

pub fn History.discard_pending(edit self, roster: Roster) {
  was_pending = @model.pending.swap_remove(roster) is not none
  status = admin().delete("/sources/{roster.name}/pending").status()
  expect status == if was_pending { 204 } else { 404 }
}

pub fn History.decide(edit self, rosters: [Roster] = Roster.all) {
  holds = admin().get("/holds")
  if holds.int_at("items.size") == 0 { return }
  item = "items.{@rng.below(holds.int_at("items.size"))}"
  (hold_id, hold) = (holds.int_at("{item}.id"), json.decode<model.Held>(holds.json_at(item)))
  if not rosters.has(hold.source) { return }
  chosen: Int? = match @rng.below(8) {
    0 | 1 => none
    2 => 0  // Nobody has this id.
    3..=5 if not hold.candidates.is_empty() => @one_of(hold.candidates)
    else => @one_of(@model.people() + [0])
  }

  reply = if chosen is some(id) {
    match_hold(hold_id, id)
  } else {
    admin().post("/holds/{hold_id}/create", "")
  }

  ids = saved_ids(hold.source)
  if @model.decide(hold.source, Choice { row_id: hold.row.id, person: chosen }, ids) is some(code) {
    expect reply.text_at("code") == code
    @seen.add(code)
  } else {
    expect reply.status() == 200 and ids.get(hold.row.id) == reply.int_at("person_id")

    // A repeat would discard a pending snapshot, whose report is about to be checked.
    if not @model.pending.has(hold.source) { @expect_repeat_changes_nothing(hold.source) }
    @seen.add(if chosen is none { "created" } else { "matched" })
  }
}

// A person keeps their first token, through whatever happens to them.
pub fn History.edit_own(edit self) {
  ids = Set.of(@model.people() + @clients.keys()).keys()
  if ids.is_empty() { return }
  id = @one_of(ids)
  field = @one_of<Text>(["preferred_name", "phone", "location"])
  value = @value("own")
  body = json.encode(Map.of_pairs([(field, value)]))
  me = copy @clients.get_or_insert_by(id, () => person(id))
  reply = me.patch("/me", body)
  status = reply.status()
  expect status == if @model.is_active(id) { 200 } else { 403 }
  @seen.add("edit {status}")
  if status != 200 { return }

  @model.set_own(id, field, value)
  expect json.decode<model.Profile>(reply.body) == @model.profile(id, is_for_admin: false)
  active = @model.people().filter(other => @model.is_active(other))
  expect items_at<model.Profile>("/people", me)
    == active.map(other => @model.profile(other, is_for_admin: false))
}

// Anyone who was ever in the directory can be given a token, which ends their last.
pub fn History.replace_tokens(edit self) {
  for id in Set.of(@model.people() + @clients.keys()) {
    if @clients.put(id, person(id)) is some(last) { expect last.get("/me").status() == 401 }
    expect @clients.get(id)?.get("/me").status() == if @model.is_active(id) { 200 } else { 403 }
    @seen.add(
      if @model.is_active(id) {
        "active"
      } else if @model.people().has(id) {
        "left"
      } else {
        "removed"
      }
    )
  }
}

pub fn History.reverse_latest(edit self, roster: Roster) {
  latest = @model.standing_uploads(roster).last()?.id else return
  expect reverse_upload(roster.name, latest).status() == 200
  @model.reverse_latest(roster)
}

// Several in a row go back far enough to remove people who have since been changed.
pub fn History.reverse_some(edit self, roster: Roster) {
  for _ in 0..@one_of([1, 1, 2, 5]) {
    standing = @model.standing_uploads(roster)
    if standing.is_empty() { return }
    if standing.size > 1 {
      expect reverse_upload(roster.name, standing[0].id).text_at("code") == "not_latest"
    }

    @reverse_latest(roster)
    @expect_agreement()
  }
}

// ## Comparing the server with the model

pub fn History.expect_agreement(edit self) {
  profiles = @model.people().map(id => @model.profile(id))
  expect items_at<model.Profile>("/people") == profiles.filter(shown => shown.is_active)
  expect items_at<model.Profile>("/people?is_active=false")
    == profiles.filter(shown => not shown.is_active)
  expect items_at<model.Group>("/groups") == @model.groups()

  holds = items_at<model.Held>("/holds").sorted_by(hold => (Int(hold.source), hold.row.id[..]))
  expect holds == @model.sheet(:personnel).holds + @model.sheet(:contractor).holds
  @seen.extend(holds.map(hold => copy hold.doubt))
  for found in profiles.filter_map(shown => copy shown.manager) {
    @seen.add(
      if @model.is_active(found.id) { "manager from {found.source.name}" } else { "manager left" }
    )
  }
}

pub fn History.expect_pending_agreement(edit self) {
  for roster in Roster.all {
    reply = pending(roster.name)
    rows = @model.pending.get(roster) else {
      expect reply.status() == 404
      continue
    }

    (report, seal) = (reply.json_at("report"), reply.text_at("seal"))
    expect report == json.encode(@model.report(roster, rows))
    expect @seals.all((other, its_seal) => (other == report) == (its_seal == seal))
    @seals[report] = seal
  }
}
