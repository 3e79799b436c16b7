import json { Json }
import random

// A directory in memory, which applies plans as the database does. People are numbered from 1.
type Directory {
  people: People = Map(),
  holds: Map<Roster, List<Hold>> = Map(),
  now: Moment = Moment.epoch(),
}

fn Directory.held(self, roster: Roster) -> List<Hold> { @holds.get(roster) else [] }

fn Directory.upload(edit self, roster: Roster, rows: [Entry]) -> Plan {
  @apply(roster, plan(@people, roster, @held(roster), rows, @now))
}

fn Directory.decide(edit self, roster: Roster, row_id: Str, person_id: Int?) -> Plan {
  @apply(
    roster,
    plan_decision(@people, roster, @held(roster), Decision { row_id, person_id }, @now),
  )
}

fn Directory.apply(edit self, roster: Roster, take planned: Plan) -> Plan {
  @now += 1h
  edit held = @holds.get_or_insert(roster, [])
  held.retain(hold => not planned.closed_holds.has(hold.entry.id))
  held.extend(planned.opened_holds)
  for change in planned.changes {
    @people[change.person_id] = @person(change.person_id).with_listing(roster, change.listing)
  }

  for entry in planned.newcomers {
    @people[@people.size + 1] = Person {}.with_listing(roster, Listing { entry })
  }

  planned
}

fn Directory.person(self, id: Int) -> Person { @people.get(id) else panic("no such person") }

fn row(id: Str, name: Str, email: Str) -> Entry { Entry { id, name, email } }

fn Plan.effects(self) -> List<(Int, Effect)> {
  @changes.map(change => (change.person_id, change.effect))
}

fn ann_and_bo() -> Directory {
  var directory = Directory {}
  _ = directory.upload(:personnel, [row("1", "Ann", "a"), row("2", "Bo", "b")])
  directory
}

test "the same rows change nothing, in any order" {
  var directory = ann_and_bo()
  expect directory.upload(:personnel, [row("2", "Bo", "b"), row("1", "Ann", "a")]) == Plan {}
}

test "two people swap emails" {
  var directory = ann_and_bo()
  planned = directory.upload(:personnel, [row("1", "Ann", "b"), row("2", "Bo", "a")])
  expect planned.effects() == [(1, :updated), (2, :updated)]
  expect directory.person(1).value(:name) == "Ann" and directory.person(1).value(:email) == "b"
  expect directory.person(2).value(:name) == "Bo" and directory.person(2).value(:email) == "a"
}

test "someone who is left out is deactivated once, and comes back as the same person" {
  var directory = ann_and_bo()
  expect directory.upload(:personnel, [row("1", "Ann", "a")]).effects() == [(2, :deactivated)]
  expect directory.upload(:personnel, [row("1", "Ann", "a")]) == Plan {}
  planned = directory.upload(:personnel, [row("1", "Ann", "a"), row("2", "Bo Li", "c")])
  expect planned.effects() == [(2, :reactivated)] and planned.newcomers.is_empty()
}

test "each list has its own ids, and drops only its own people" {
  var directory = ann_and_bo()
  cy = row("1", "Cy", "c")
  expect directory.upload(:contractor, [cy]) == Plan { newcomers: [cy] }
  expect directory.upload(:contractor, []).effects() == [(3, :deactivated)]
}

// ## Matching by email

fn Plan.doubts(self) -> List<(matching.Doubt, List<Int>)> {
  @opened_holds.map(hold => (hold.doubt, copy hold.candidates))
}

test "an unknown id is matched by its email if the name agrees" {
  var directory = ann_and_bo()
  expect directory.upload(:contractor, [row("c", "ANN", "a")]).effects() == [(1, :updated)]

  // She stays active until both lists have dropped her.
  expect directory.upload(:personnel, [row("2", "Bo", "b")]).effects() == [(1, :updated)]
  expect directory.upload(:contractor, []).effects() == [(1, :deactivated)]
}

// Uploads one name to personnel and the other as a contractor, with the same email.
fn do_names_agree(first: Str, second: Str) -> Bool {
  var directory = Directory {}
  _ = directory.upload(:personnel, [row("1", first, "a")])
  directory.upload(:contractor, [row("c", second, "a")]).doubts().is_empty()
}

test do_names_agree {
  "Zoë", "ZOË"        => true
  "Zoë", "Zoe\u{308}" => true
  "Weiß", "WEISS"     => true
  "Νίκος", "ΝΊΚΟΣ"    => true
  "Zoë", "Zoe"        => false
  "Anna", "Аnna"      => false  // The second begins with a Cyrillic letter.
  "Işık", "IŞIK"      => false
}

test "a list can renumber its people" {
  var directory = ann_and_bo()
  planned = directory.upload(:personnel, [row("8", "Ann", "a"), row("9", "Bo", "b")])
  expect planned.effects() == [(1, :updated), (2, :updated)] and planned.newcomers.is_empty()
}

test "a newcomer can have an email that someone gives up in the same upload" {
  var directory = ann_and_bo()
  planned = directory.upload(:personnel, [row("3", "Ann", "a"), row("1", "Ann", "c")])
  expect planned.newcomers == [row("3", "Ann", "a")] and planned.doubts().is_empty()
}

test "another name is held, and the person that it may be stays active meanwhile" {
  var directory = ann_and_bo()
  rows = [row("9", "Ann Li", "a"), row("2", "Bo", "b")]
  planned = directory.upload(:personnel, rows)
  expect planned.doubts() == [(:name_differs, [1])] and planned.changes.is_empty()
  expect directory.upload(:personnel, rows) == Plan {}

  // The hold ends when its row goes.
  later = directory.upload(:personnel, rows[1..])
  expect later.closed_holds == ["9"] and later.effects() == [(1, :deactivated)]
}

test "a leaver's email is held, even with the same name" {
  var directory = ann_and_bo()
  _ = directory.upload(:personnel, [])
  planned = directory.upload(:contractor, [row("c", "Ann", "a")])
  expect planned.doubts() == [(:former_email, [1])] and planned.changes.is_empty()
}

test "an email that two people have had is held" {
  var directory = ann_and_bo()
  _ = directory.upload(:personnel, [row("2", "Bo", "a")])
  expect directory.upload(:contractor, [row("c", "Bo", "a")]).doubts()
    == [(:several_people, [1, 2])]
}

test "two rows that point to one person are both held" {
  var directory = ann_and_bo()
  _ = directory.upload(:contractor, [row("c", "Ann", "a")])
  _ = directory.upload(:contractor, [row("c", "Ann", "c")])
  planned = directory.upload(:contractor, [row("d", "Ann", "a"), row("e", "Ann", "c")])
  expect planned.doubts() == [(:several_rows, [1]), (:several_rows, [1])]
}

// ## Emails that are taken

test "a known id with someone else's email is held, and so is a row that waits for its old one" {
  var directory = ann_and_bo()
  _ = directory.upload(:contractor, [row("c", "Cy", "c")])
  rows = [row("3", "Di", "b"), row("2", "Bo", "a"), row("1", "Ann", "c")]
  planned = directory.upload(:personnel, rows)
  expect planned.doubts() == [(:email_taken, []), (:email_taken, [2]), (:email_taken, [1])]
  expect planned.changes.is_empty() and planned.newcomers.is_empty()
  expect directory.upload(:personnel, rows) == Plan {}

  // Once the email is free, the same rows go through.
  _ = directory.upload(:contractor, [])
  expect directory.upload(:personnel, rows).closed_holds == ["3", "2", "1"]
  expect directory.person(1).value(:email) == "c"
}

test "people on both lists swap emails, one list at a time" {
  var directory = ann_and_bo()
  _ = directory.upload(:contractor, [row("1", "Ann", "a"), row("2", "Bo", "b")])
  planned = directory.upload(each(Roster.all), [row("1", "Ann", "b"), row("2", "Bo", "a")])
  expect planned.effects() == [(1, :updated), (2, :updated)] and planned.doubts().is_empty()
}

test "three people pass their emails around" {
  var directory = Directory {}
  _ = directory.upload(:personnel, [row("1", "Ann", "a"), row("2", "Bo", "b"), row("3", "Cy", "c")])
  planned =
    directory.upload(:personnel, [row("1", "Ann", "b"), row("2", "Bo", "c"), row("3", "Cy", "a")])
  expect planned.changes.size == 3 and planned.doubts().is_empty()
}

test "someone who comes back stays dropped while their row is held" {
  var directory = ann_and_bo()
  _ = directory.upload(:personnel, [])
  _ = directory.upload(:contractor, [row("c", "Cy", "c")])
  planned = directory.upload(:personnel, [row("1", "Ann", "c")])
  expect planned.doubts() == [(:email_taken, [1])] and planned.changes.is_empty()
}

test "a leaver whose row is held keeps nobody else from their old email" {
  var directory = ann_and_bo()
  _ = directory.upload(:personnel, [row("2", "Bo", "b")])
  _ = directory.upload(:contractor, [row("c", "Cy", "c")])
  planned = directory.upload(:personnel, [row("1", "Ann", "c"), row("2", "Bo", "a")])
  expect planned.doubts() == [(:email_taken, [1])] and planned.effects() == [(2, :updated)]
}

test "someone whom only the other list has kept doesn't get back an email that's now another's" {
  var directory = ann_and_bo()
  _ = directory.upload(:contractor, [row("c", "Ann", "a")])
  _ = directory.upload(:contractor, [row("c", "Ann", "c")])
  _ = directory.upload(:personnel, [row("2", "Bo", "a")])
  _ = directory.upload(:contractor, [row("c", "Ann", "c"), row("d", "Bo", "a")])
  _ = directory.decide(:contractor, "d", 2)
  _ = directory.upload(:personnel, [])
  planned = directory.upload(:personnel, [row("1", "Ann", "a")])
  expect planned.doubts() == [(:email_taken, [1])] and planned.changes.is_empty()
}

// ## Hidden matches

// The contractor list has this name and email for Ann, which her profile doesn't show.
fn ann_hidden_as(name: Str, email: Str) -> Directory {
  var directory = ann_and_bo()
  _ = directory.upload(:contractor, [row("c", "Ann", "a")])
  _ = directory.upload(:contractor, [row("c", name, email), row("d", "Di", "d")])
  directory
}

test "a hidden name or a hidden email is held, until the admin matches it" {
  (name, email) = each(("Cy", "a"), ("Ann", "c"))
  var directory = ann_hidden_as(name, email)
  planned = directory.upload(:personnel, [row("9", name, email), row("2", "Bo", "b")])
  expect planned.doubts() == [(:hidden_match, [1])] and planned.changes.is_empty()
  expect directory.decide(:personnel, "9", 1).effects() == [(1, :updated)]
}

test "a hidden match that would be held anyway keeps that doubt" {
  var directory = ann_hidden_as("Cy", "b")
  rows = [row("9", "Cy", "b"), row("2", "Bo", "d")]
  expect directory.upload(:personnel, rows).doubts() == [(:email_taken, [1]), (:email_taken, [2])]
  expect directory.upload(:personnel, rows) == Plan {}
}

test "a hidden match doesn't free its candidate's email for a swap" {
  var directory = ann_hidden_as("Cy", "b")
  rows = [row("9", "Cy", "b"), row("2", "Bo", "a")]
  expect directory.upload(:personnel, rows).doubts() == [(:hidden_match, [1]), (:email_taken, [2])]
  expect directory.upload(:personnel, rows) == Plan {}
}

test "a hidden match doesn't take a candidate from an earlier hold" {
  var directory = ann_hidden_as("Cy", "c")
  rows = [row("8", "Cy", "c"), row("2", "Bo", "b"), row("9", "Ed", "e")]
  _ = directory.upload(:personnel, rows[..2])
  _ = directory.upload(:contractor, [row("c", "Ed", "e")])
  planned = directory.upload(:personnel, rows)
  expect planned
    == Plan { opened_holds: [Hold { entry: rows[2], doubt: :hidden_match, candidates: [1] }] }
}

test "a hidden match has the same doubt on a repeat, though a hold keeps someone on the list" {
  var directory = Directory {}
  staff = [row("1", "Ann", "a"), row("2", "Bo", "b"), row("3", "Di", "d")]
  for roster in Roster.all { _ = directory.upload(roster, staff) }
  _ = directory.upload(:contractor, [row("3", "Di", "x")])
  _ = directory.upload(:personnel, [staff[0], staff[1], row("8", "Al", "x")])
  _ = directory.upload(:contractor, [row("1", "Cy", "b"), row("3", "Di", "e")])

  // If Di were dropped she'd show the email that Bo wants, and he'd keep the one that Cy wants.
  rows = [row("9", "Cy", "b"), row("2", "Bo", "e"), row("8", "Al", "x")]
  expect directory.upload(:personnel, rows).doubts() == [(:hidden_match, [1])]
  expect directory.upload(:personnel, rows) == Plan {}
}

// ## Decisions

test "a held row is matched to a person, and stays so" {
  var directory = ann_and_bo()
  rows = [row("9", "Ann Li", "a"), row("2", "Bo", "b")]
  _ = directory.upload(:personnel, rows)
  expect directory.decide(:personnel, "9", 1).effects() == [(1, :updated)]
  expect directory.person(1).value(:name) == "Ann Li" and directory.held(:personnel).is_empty()
  expect directory.upload(:personnel, rows) == Plan {}
}

test "if a held row is someone new, the person who was kept for it is dropped" {
  var directory = ann_and_bo()
  rows = [row("9", "Al", "a"), row("2", "Bo", "b")]
  _ = directory.upload(:personnel, rows)
  planned = directory.decide(:personnel, "9", none)
  expect planned.newcomers == [rows[0]] and planned.effects() == [(1, :deactivated)]
  expect directory.upload(:personnel, rows) == Plan {}
}

test "accepting a taken email frees the row that was waiting on it" {
  var directory = ann_and_bo()
  _ = directory.upload(:contractor, [row("c", "Cy", "c")])
  _ = directory.upload(:personnel, [row("1", "Ann", "c"), row("2", "Bo", "a")])
  expect directory.decide(:personnel, "1", none) fails :id_is_anothers
  expect directory.decide(:personnel, "1", 3) fails :id_is_anothers
  expect directory.decide(:personnel, "1", 1).closed_holds == ["1", "2"]
}

test "a held row can't go to someone who has another row, or to nobody" {
  var directory = ann_and_bo()
  _ = directory.upload(:personnel, [row("9", "Al", "a"), row("2", "Bo", "b")])
  expect directory.decide(:personnel, "9", 2) fails :person_has_a_row
  expect directory.decide(:personnel, "9", 7) fails :no_such_person
}

// ## The rules, over long runs in a small world
// There are so few ids, names and emails that rows collide all the time.

fn random_rows(edit rng: random.Rng) -> List<Entry> {
  var emails: List<Text> = ["a", "b", "c", "d", "e"], rows = List<Entry>()
  rng.shuffle(edit emails)
  for at, email in emails {
    if rng.below(2) == 0 { rows.push(row("{at}", "name {rng.below(2)}", email)) }
  }

  rows
}

fn Person.entries(self) -> List<Entry> {
  [@personnel, @contractor].filter_map(listing => listing?.entry)
}

fn Directory.showing(self, email: Str) -> List<Int> {
  @people.filter_map((id, person) => if person.is_active() and person.value(:email) == email {
    id
  } else {
    none
  })
}

// These hold after an upload of `rows`, and after any decision about them.
fn expect_settled(before: Directory, after: Directory, roster: Roster, rows: [Entry]) {
  var again = copy after
  expect again.upload(roster, rows.reversed()) == Plan {}

  held = after.held(roster)
  for entry in rows {
    applied = after.people.count((_, person) => person.listing(roster) == Listing { entry })
    expect applied + held.count(hold => hold.entry == entry) == 1
  }

  expect held.all(hold => rows.has(hold.entry))
  for id, person in after.people {
    was = before.people.get(id) else Person {}
    expect person.with_listing(roster, none) == was.with_listing(roster, none)
    if was.listing(roster) is some(known) and rows.any(entry => entry.id == known.entry.id) {
      is_held = held.any(hold => hold.entry.id == known.entry.id)
      expect person.is_listed_by(roster) == (was.is_listed_by(roster) or not is_held)
      expect person.listing(roster)?.entry.id == known.entry.id
    }

    if person.is_listed_by(roster) and not held.any(hold => hold.candidates.has(id)) {
      expect rows.any(entry => person.listing(roster)?.entry == entry)
    }

    if held.any(hold => hold.candidates.has(id)) and was.is_active() { expect person.is_active() }
  }
}

// These hold unless an administrator says otherwise.
fn expect_no_guess(before: Directory, after: Directory, roster: Roster) {
  for id, person in after.people {
    entry = person.listing(roster)?.entry else continue
    was = before.people.get(id) else Person {}
    if was.listing(roster)?.entry.id != entry.id {
      is_hidden = roster == :personnel and was.is_listed_by(:personnel)
      expect was == Person {}
        or [was.personnel, if is_hidden { none } else { was.contractor }].any(listing => {
          listing is some(found)
            and found.dropped_at is none
            and found.entry.email == entry.email
            and found.entry.name == entry.name
        })
    }

    email = person.value(:email) else panic("everyone has an email")
    if not was.entries().any(earlier => earlier.email == email) {
      expect after.showing(email) == [id]
    }
  }

  // Nothing is held without cause, though a hold can outlast that.
  for hold in after.held(roster) {
    was = before.held(roster).first_where(
      earlier => earlier.entry.id == hold.entry.id and earlier.entry.email == hold.entry.email
    )
    if was is some(earlier)
        and earlier.doubt == hold.doubt
        and not hold.candidates.is_empty()
        and hold.candidates.all(id => earlier.candidates.has(id)) {
      continue
    }

    if hold.doubt == :email_taken {
      expect after.showing(hold.entry.email).any(id => not hold.candidates.has(id))
    } else {
      expect not hold.candidates.is_empty()
      expect hold.candidates.all(
        id => before.person(id).entries().any(entry => entry.email == hold.entry.email)
      )
    }
  }
}

// A row that was held only makes a new person by its own decision, or if its candidates all have
// other rows.
fn expect_no_double(
  before: Directory,
  after: Directory,
  roster: Roster,
  rows: [Entry],
  decided: Str? = none,
) {
  created = after.people.filter_map((id, person) => if before.people.has(id) {
    none
  } else {
    person.listing(roster)?.entry
  })

  for hold in before.held(roster) {
    if hold.entry.id == decided { continue }
    if created.any(entry => entry.id == hold.entry.id and entry.email == hold.entry.email) {
      expect hold.candidates.all(
        id => rows.any(entry => after.person(id).listing(roster)?.entry.id == entry.id)
      )
    }
  }
}

test "every upload and decision keeps the rules" {
  set_time_limit(120s)
  var rng = random.new(1), doubts = Set<matching.Doubt>()
  for _ in 0..1000 {
    var directory = Directory {}
    for _ in 0..10 {
      (roster, rows) = (Roster.all[rng.below(2)], random_rows(edit rng))
      before = copy directory
      doubts.extend(directory.upload(roster, rows).opened_holds.map(hold => hold.doubt))
      expect_settled(before, directory, roster, rows)
      expect_no_guess(before, directory, roster)
      expect_no_double(before, directory, roster, rows)

      for hold in directory.held(roster) {
        if rng.below(2) == 0 or not directory.held(roster).has(hold) { continue }
        undecided = copy directory
        chosen: Int? = if rng.below(3) == 0 { none } else { 1 + rng.below(directory.people.size) }
        _ = directory.decide(roster, hold.entry.id, chosen) catch _refused { continue }
        expect_settled(undecided, directory, roster, rows)
        expect_no_double(undecided, directory, roster, rows, hold.entry.id)
        person = directory.person(chosen else continue)
        expect person.listing(roster) == Listing { entry: hold.entry }
      }
    }
  }

  expect doubts.size == matching.Doubt.all.size
}

// ## Who is replaced

// A change or a hold, as the administrator reads it in a report.
data Reported is Json { after: Entry? = none, row: Entry? = none, risk: Text? = none }
data SentReport is Json { changes: List<Reported>, holds: List<Reported>, at_risk: Int }

// The rows that an upload's report counts as at risk.
fn Directory.rows_at_risk(self, roster: Roster, rows: [Entry]) -> List<Entry> {
  planned = plan(@people, roster, @held(roster), rows, @now)
  report = reports.report_of(planned, @people, roster, @held(roster))
  sent = json.decode<SentReport>(json.encode(report))
  risky = (sent.changes + sent.holds).filter(item => item.risk is not none)
  expect risky.size == sent.at_risk
  risky.filter_map(item => copy (item.after else item.row))
}

// The rows that have given someone's id another name and another email.
fn replacements(before: Directory, after: Directory, roster: Roster) -> List<Entry> {
  before.people.filter_map((id, person) => {
    (was, now) = (try person.listing(roster)?.entry, try after.person(id).listing(roster)?.entry)
    if was.id == now.id and was.name != now.name and was.email != now.email { now } else { none }
  })
}

test "nobody is replaced, even by a decision, unless a report counted that row" {
  set_time_limit(120s)
  var rng = random.new(3), replaced_by_decisions = 0
  for _ in 0..1000 {
    var directory = Directory {}, counted = Map<Roster, List<Entry>>()
    for _ in 0..10 {
      (roster, rows) = (Roster.all[rng.below(2)], random_rows(edit rng))
      before = copy directory
      at_risk = directory.rows_at_risk(roster, rows)
      _ = directory.upload(roster, rows)
      expect replacements(before, directory, roster).all(entry => at_risk.has(entry))

      // A row only stays counted while it goes on waiting.
      edit waiting = counted.get_or_insert(roster, [])
      waiting.extend(at_risk)
      waiting.retain(entry => directory.held(roster).any(hold => hold.entry == entry))
      for hold in directory.held(roster) {
        if rng.below(2) == 0 or not directory.held(roster).has(hold) { continue }
        undecided = copy directory
        _ = refusal_of(edit directory, roster, hold.entry.id, hold.candidates.first())
        replaced = replacements(undecided, directory, roster)
        expect replaced.all(entry => waiting.has(entry))
        replaced_by_decisions += replaced.size
      }
    }
  }

  expect replaced_by_decisions > 100
}

// ## Managers

fn Directory.without_managers(self) -> Directory {
  var plain = copy self
  for _, edit person in plain.people {
    if edit person.personnel is some(listing) { listing.entry.manager = none }
    if edit person.contractor is some(listing) { listing.entry.manager = none }
  }

  for _, edit held in plain.holds {
    for edit hold in held { hold.entry.manager = none }

    // A hold whose row changes is opened again, which moves it to the end.
    held.sort_by(hold => hold.entry.id[..])
  }

  plain
}

test "managers never affect who is matched, held or active" {
  set_time_limit(120s)
  var rng = random.new(2)
  for _ in 0..1000 {
    var directory = Directory {}, last_rows = List<Entry>()
    for _ in 0..10 {
      roster = Roster.all[rng.below(2)]
      rows = if rng.below(3) == 0 { copy last_rows } else { random_rows(edit rng) }
      var plain = directory.without_managers()
      _ = plain.upload(roster, rows)
      _ = directory.upload(roster, rows.map(entry => Entry {
        ..copy entry,
        manager: "{rng.below(6)}",
      }))

      expect directory.without_managers() == plain.without_managers()
      last_rows = rows

      row_id = copy directory.held(roster).first()?.entry.id else continue
      chosen: Int? = if rng.below(3) == 0 { none } else { 1 + rng.below(directory.people.size) }
      if edit directory.holds.get(roster) is some(held) { held.sort_by(hold => hold.entry.id[..]) }
      plain = directory.without_managers()
      expect refusal_of(edit directory, roster, row_id, chosen)
        == refusal_of(edit plain, roster, row_id, chosen)
      expect directory.without_managers() == plain.without_managers()
    }
  }
}

fn refusal_of(edit directory: Directory, roster: Roster, row_id: Str, chosen: Int?) -> Refusal? {
  _ = directory.decide(roster, row_id, chosen) catch refused { return refused }
  none
}
