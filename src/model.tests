// A slow, plain directory to compare the server with. It's written from NOTES.md and README.md, and
// uses none of the server's code, so that one slip can't change both. It reverses an upload by
// going back to a copy of the list.
import json { Json }
import ./sources { Roster }

// A row as it's sent. The model only takes one whose values are tidy, and whose groups are sorted.
pub data Row is Json {
  id: Text,
  name: Text,
  email: Text,
  title: Text? = none,
  department: Text? = none,
  agency: Text? = none,
  phone: Text? = none,
  manager: Text? = none,
  groups: List<Text> = [],
}

pub data Held is Json { source: Roster, row: Row, doubt: Text, candidates: List<Int> }

pub data Counts is Json {
  created: Int,
  updated: Int,
  deactivated: Int,
  reactivated: Int,
  held: Int,
}

// `dropped_on` counts the changes to either list.
pub data Seat { row: Row, dropped_on: Int? = none }

// One list: its last snapshot, and what became of that.
pub data Sheet { rows: List<Row> = [], seats: Map<Int, Seat> = Map(), holds: List<Held> = [] }

pub data Upload { id: Int, before: Sheet }

data Origin { roster: Roster, id: Text, email: Text }

pub type Model {
  sheets: [Sheet; 2] = [Sheet {}, Sheet {}],
  uploads: [List<Upload>; 2] = [[], []],
  own: Map<(Int, Text), Text> = Map(),  // by person and field
  origins: Map<Int, Origin> = Map(),
  removed: List<Int> = [],  // in the order of their removal
  changes: Int = 0,
  pub limits: Map<Roster, Int> = Map(),
  pub pending: Map<Roster, List<Row>> = Map(),
}

pub fn Model.new() -> Model { Model {} }

pub fn Model.sheet(self, roster: Roster) -> Sheet { @sheets[Int(roster)] }

pub fn Model.standing_uploads(self, roster: Roster) -> List<Upload> { @uploads[Int(roster)] }

pub fn Model.people(self) -> List<Int> {
  Set.of(@sheets[0].seats.keys() + @sheets[1].seats.keys()).keys().sorted()
}

fn Model.seat(self, roster: Roster, person: Int) -> Seat? { @sheets[Int(roster)].seats.get(person) }

fn Model.current_row(self, roster: Roster, person: Int) -> Row? {
  seat = try @seat(roster, person)
  if seat.dropped_on is none { seat.row } else { none }
}

pub fn Model.is_active(self, person: Int) -> Bool { @active_email(person) is not none }

fn Model.active_email(self, person: Int) -> Text? {
  (@current_row(:personnel, person) else @current_row(:contractor, person))?.email
}

// ## Uploads and decisions

type Verdict = person(Int) | newcomer | held(Text, List<Int>)

// The administrator's word on one row. `person` is none for someone new.
pub data Choice { row_id: Text, person: Int? }

fn Model.holder_of(self, roster: Roster, id: Str) -> Int? {
  @people().first_where(person => @seat(roster, person)?.row.id == id)
}

fn Model.named_by(self, roster: Roster, row: Row, choice: Choice?) -> Int? {
  if choice?.row_id == row.id { (try choice).person } else { @holder_of(roster, row.id) }
}

fn Model.pointed_to(self, roster: Roster, rows: [Row], row: Row, choice: Choice?) -> List<Int> {
  if choice?.row_id == row.id or @holder_of(roster, row.id) is not none { return [] }
  @people().filter(person => {
    Roster.all.any(list => @seat(list, person)?.row.email == row.email)
      and not rows.any(other => @named_by(roster, other, choice) == person)
  })
}

fn Model.verdict(self, roster: Roster, rows: [Row], row: Row, choice: Choice?) -> Verdict {
  if @named_by(roster, row, choice) is some(person) { return :person(person) }
  people = @pointed_to(roster, rows, row, choice)
  person = people.first() else return :newcomer
  if people.size > 1 { return :held("several_people", people) }
  if rows.count(other => @pointed_to(roster, rows, other, choice).has(person)) > 1 {
    return :held("several_rows", people)
  }

  current = Roster.all
    .filter_map(list => @current_row(list, person))
    .filter(known => known.email == row.email)
  if current.is_empty() { return :held("former_email", people) }
  if current.any(known => known.name.lower_ascii() == row.name.lower_ascii()) {
    :person(person)
  } else {
    :held("name_differs", people)
  }
}

// A personnel row with a new id can't take over a profile that personnel gives other values.
fn Model.wary_verdict(self, roster: Roster, rows: [Row], row: Row, choice: Choice?) -> Verdict {
  plain = @verdict(roster, rows, row, choice)
  :person(person) = plain else return plain
  if roster != :personnel or @named_by(roster, row, choice) == person { return plain }
  shown = @current_row(:personnel, person) else return plain
  is_shown = shown.email == row.email and shown.name.lower_ascii() == row.name.lower_ascii()
  if is_shown { plain } else { :held("hidden_match", [person]) }
}

// A row that would make a new person stays held, if it was held for someone who has no other row.
fn Model.with_old_holds(
  self,
  roster: Roster,
  rows: [Row],
  choice: Choice?,
  fresh: [Verdict],
) -> List<Verdict> {
  var verdicts = copy fresh
  for hold in @sheet(roster).holds {
    at = rows.find_where(row => row.id == hold.row.id and row.email == hold.row.email) else continue
    left =
      hold.candidates.filter(person => @people().has(person) and not fresh.has(:person(person)))
    if fresh[at] == :newcomer and choice?.row_id != hold.row.id and not left.is_empty() {
      verdicts[at] = :held(hold.doubt, left)
    }
  }

  verdicts
}

// `new_ids` has a person's id for each row, in case it's someone new.
fn Model.with_verdicts(
  self,
  roster: Roster,
  rows: [Row],
  verdicts: [Verdict],
  new_ids: [Int],
) -> Model {
  var after = copy self
  edit sheet = after.sheets[Int(roster)]
  (sheet.rows, sheet.holds) = (copy rows, [])
  for _, edit seat in sheet.seats { seat.dropped_on = seat.dropped_on else @changes }
  for at, row in rows {
    match verdicts[at] {
      :person(person) => sheet.seats[person] = Seat { row }
      :newcomer => sheet.seats[new_ids[at]] = Seat { row }
      :held(doubt, candidates) => {
        sheet.holds.push(Held { source: roster, row, doubt, candidates })
        for person in candidates { sheet.seats[person] = @seat(roster, person) else continue }
      }
    }
  }

  sheet.holds.sort_by(hold => hold.row.id[..])
  after
}

// A row is only a hidden match if it would otherwise have been applied.
fn Model.verdicts(self, roster: Roster, rows: [Row], choice: Choice?) -> List<Verdict> {
  otherwise =
    @with_taken_held(roster, rows, choice, rows.map(row => @verdict(roster, rows, row, choice)))
  @with_taken_held(roster, rows, choice, List.filled_by(rows.size, at => {
    is_hidden = @wary_verdict(roster, rows, rows[at], choice) is :held("hidden_match", _)
    if is_hidden and otherwise[at] is :held(_, _) { return copy otherwise[at] }
    @wary_verdict(roster, rows, rows[at], choice)
  }))
}

// Tries the snapshot, and holds one row that leaves its person with a new email that's another's
// too. Then it tries again, until there's no such row.
fn Model.with_taken_held(
  self,
  roster: Roster,
  rows: [Row],
  choice: Choice?,
  fresh: [Verdict],
) -> List<Verdict> {
  var verdicts = @with_old_holds(roster, rows, choice, fresh)
  stand_ins = List.filled_by(rows.size, at => -1 - at)
  var at = 0
  while at < rows.size {
    (row, index) = (rows[at], at)
    at += 1
    (person, candidates): (Int, List<Int>) = match verdicts[index] {
      :person(found) => (found, [found])
      :newcomer => (stand_ins[index], [])
      :held(_, _) => continue
    }

    var if_held = copy verdicts
    if_held[index] = :held("email_taken", candidates)
    applied = @with_verdicts(roster, rows, verdicts, stand_ins)
    email = applied.active_email(person)
    is_new = email != @with_verdicts(roster, rows, if_held, stand_ins).active_email(person)
    is_shared = applied.people().count(other => applied.active_email(other) == email) > 1
    if is_new and is_shared and choice?.row_id != row.id { (verdicts, at) = (if_held, 0) }
  }

  verdicts
}

// `saved_ids` has the person that the server has for each of the list's ids. It may number new
// people as it likes, but not with a number that has been used.
fn Model.settle(
  edit self,
  roster: Roster,
  rows: [Row],
  choice: Choice?,
  saved_ids: Map<Text, Int>,
) {
  verdicts = @verdicts(roster, rows, choice)
  var new_ids = List.filled(rows.size, 0)
  for at, row in rows {
    if verdicts[at] != :newcomer { continue }
    origin = Origin { roster, id: row.id, email: row.email }
    if @removed.find_last_where(person => @origins.get(person) == origin) is some(place) {
      new_ids[at] = @removed.remove(place)
    } else {
      new_ids[at] = saved_ids.get(row.id) else panic("the server has nobody for {row.id}")
      expect @origins.put(new_ids[at], origin) is none
    }
  }

  self = @with_verdicts(roster, rows, verdicts, new_ids)
  @changes += 1
}

// Returns the upload's counts, and whether it changed anything.
pub fn Model.upload(
  edit self,
  roster: Roster,
  rows: [Row],
  upload_id: Int?,
  saved_ids: Map<Text, Int>,
) -> (Counts, Bool) {
  before = copy self
  @settle(roster, rows, none, saved_ids)
  _ = @pending.swap_remove(roster)
  if upload_id is some(id) {
    @uploads[Int(roster)].push(Upload { id, before: before.sheet(roster) })
  }

  changed = before.people().filter(person => before.seat(roster, person) != @seat(roster, person))
  counts = Counts {
    created: @people().size - before.people().size,
    updated: changed.count(person => before.is_active(person) == @is_active(person)),
    deactivated: changed.count(person => before.is_active(person) and not @is_active(person)),
    reactivated: changed.count(person => not before.is_active(person) and @is_active(person)),
    held: @sheet(roster).holds.size,
  }

  (counts, Sheet { ..before.sheet(roster), rows } != @sheet(roster))
}

// Returns the code that the decision is refused with, if it is.
pub fn Model.decide(edit self, roster: Roster, choice: Choice, saved_ids: Map<Text, Int>) -> Text? {
  rows = @sheet(roster).rows
  if @holder_of(roster, choice.row_id) is some(holder) {
    if choice.person != holder { return "id_is_anothers" }
  } else if choice.person is some(person) {
    if not @people().has(person) { return "no_such_person" }
    if rows.any(row => @holder_of(roster, row.id) == person) { return "person_has_a_row" }
  }

  @settle(roster, rows, choice, saved_ids)
  none
}

// ## Reports and the brake

pub data Change { effect: Text, person_id: Int?, before: Row?, after: Row?, risk: Text? }
pub Change is Json { writes_null = true }

pub data Waiting { row: Row, doubt: Text, candidates: List<Int>, risk: Text? }
pub Waiting is Json { writes_null = true }

pub data Report is Json {
  counts: Counts,
  changes: List<Change>,
  holds: List<Waiting>,
  at_risk: Int,
}

// Uploads the rows to a copy of the directory, and compares the two.
pub fn Model.report(self, roster: Roster, rows: [Row]) -> Report {
  var later = copy self, stand_ins = Map<Text, Int>(), changes = List<Change>()
  for at, row in rows { stand_ins[row.id] = -1 - at }
  (counts, _) = later.upload(roster, rows, none, stand_ins)
  for person in later.people() {
    if @seat(roster, person) == later.seat(roster, person) { continue }
    (before, after) = (@seat(roster, person)?.row, later.current_row(roster, person))
    is_new = not @people().has(person)
    effect: Text = match (is_new, @is_active(person), later.is_active(person)) {
      (true, _, _) => "created"
      (_, true, false) => "deactivated"
      (_, false, true) => "reactivated"
      else => "updated"
    }

    is_replaced = before?.id == after?.id
      and before?.email != after?.email
      and before?.name.lower_ascii() != after?.name.lower_ascii()
    risk: Text? = if after is none { "dropped" } else if is_replaced { "replaced" } else { none }
    changes.push(Change {
      effect,
      person_id: if is_new { none } else { person },
      before,
      after,
      risk,
    })
  }

  holds = later.sheet(roster).holds.map(hold => Waiting {
    row: hold.row,
    doubt: hold.doubt,
    candidates: hold.candidates,
    risk: @risk_while_held(roster, hold.row),
  })

  Report {
    counts,
    changes: changes.sorted_by(
      change => change.after?.id else change.before?.id else panic("it has a row")
    ),
    holds,
    at_risk: changes.count(change => change.risk is not none)
      + holds.count(hold => hold.risk is not none),
  }
}

fn Model.risk_while_held(self, roster: Roster, row: Row) -> Text? {
  last = try @seat(roster, try @holder_of(roster, row.id))?.row
  if last.email == row.email or last.name.lower_ascii() == row.name.lower_ascii() { return none }
  is_repeat = @sheet(roster).holds
    .any(hold => (hold.row.id, hold.row.name, hold.row.email) == (row.id, row.name, row.email))
  if is_repeat { none } else { "replaced" }
}

pub fn Model.needs_approval(self, roster: Roster, rows: [Row]) -> Bool {
  @report(roster, rows).at_risk > (@limits.get(roster) else return false)
}

// ## Reversals and own edits

pub fn Model.reverse_latest(edit self, roster: Roster) {
  before = @people()
  upload = @uploads[Int(roster)].pop() else panic("there's an upload to reverse")
  @sheets[Int(roster)] = upload.before
  @removed += before.filter(person => not @people().has(person))
}

pub fn Model.set_own(edit self, person: Int, field: Text, value: Text?) {
  if value is some(text) {
    @own[(person, field)] = text
  } else {
    _ = @own.swap_remove((person, field))
  }
}

// ## What the server should show

pub data Sourced is Json { value: Text, source: Text }
pub data Membership is Json { name: Text, source: Roster }
pub data Manager is Json { id: Int, source: Roster, name: Sourced }

pub data Profile is Json {
  id: Int,
  is_active: Bool,
  listed_by: List<Roster>,
  fields: Map<Text, Sourced>,
  manager: Manager? = none,
  groups: List<Membership>,
}

pub data Group is Json { name: Text, members: Int }

pub fn Model.profile(self, id: Int, is_for_admin: Bool = true) -> Profile {
  manager = @manager(id)
  is_secret = manager is some(found) and not @is_active(found.id) and not is_for_admin
  Profile { ..@unmanaged_profile(id), manager: if is_secret { none } else { manager } }
}

fn Model.manager(self, id: Int) -> Manager? {
  source = @main_list(id)
  holder = try @holder_of(:personnel, try @seat(source, id)?.row.manager)
  name = @unmanaged_profile(holder).fields.get("name") else panic("everyone has a name")
  if holder == id { none } else { Manager { id: holder, source, name } }
}

fn Model.main_list(self, id: Int) -> Roster {
  Roster.all.first_where(roster => @current_row(roster, id) is not none)
    else Roster.all.max_by(roster => @seat(roster, id)?.dropped_on else -1)
    else panic("there are two lists")
}

fn Model.unmanaged_profile(self, id: Int) -> Profile {
  listed_by = Roster.all.filter(roster => @current_row(roster, id) is not none)
  main = @main_list(id)
  row = @seat(main, id)?.row else panic("no such person")
  has_agency = main == :contractor or listed_by.has(:contractor)

  var supplied: List<(Text, Text?, Text)> = [
    ("name", row.name, main.name),
    ("email", row.email, main.name),
    ("title", row.title, main.name),
    ("department", row.department, main.name),
    ("phone", row.phone, main.name),
    ("agency", if has_agency { @seat(:contractor, id)?.row.agency } else { none }, "contractor"),
  ]
  for (person, field), value in @own {
    if person == id { supplied.push((field, value, "self")) }
  }

  var fields = Map<Text, Sourced>(), groups = List<Membership>()
  for (field, value, source) in supplied {
    fields[field] = Sourced { value: value else continue, source }
  }

  for source in listed_by {
    for name in @current_row(source, id)?.groups else [] {
      groups.push(Membership { name, source })
    }
  }

  Profile { id, is_active: not listed_by.is_empty(), listed_by, fields, groups }
}

pub fn Model.groups(self) -> List<Group> {
  var members = Map<Text, Int>()
  for person in @people() {
    for name in Set.of(@profile(person).groups.map(group => copy group.name)) {
      members.increment(name)
    }
  }

  members.map((name, count) => Group { name, members: count }).sorted_by(group => group.name[..])
}
