// A directory in memory, which applies plans as the database does. People are numbered from 1.
type Directory { people: People = Map(), now: Moment = Moment.epoch() }

fn Directory.upload(edit self, roster: Roster, rows: [Entry]) -> Plan {
  @now += 1h
  planned = plan(@people, roster, rows, @now)
  for change in planned.changes {
    @people[change.person_id] = @person(change.person_id).with_listing(roster, change.listing)
  }

  for entry in planned.newcomers {
    @people[@people.size + 1] = Person {}.with_listing(roster, Listing { entry })
  }

  planned
}

fn Directory.person(self, id: Int) -> Person { @people.get(id) else panic("no such person") }

fn row(id: Str, name: Str, email: Str) -> Entry { Entry { id, name, email } }

fn Plan.effects(self) -> List<(Int, Effect)> {
  @changes.map(change => (change.person_id, change.effect))
}

fn ann_and_bo() -> Directory {
  var directory = Directory {}
  _ = directory.upload(:personnel, [row("1", "Ann", "a"), row("2", "Bo", "b")])
  directory
}

test "the same rows change nothing, in any order" {
  var directory = ann_and_bo()
  expect directory.upload(:personnel, [row("2", "Bo", "b"), row("1", "Ann", "a")]) == Plan {}
}

test "two people swap emails" {
  var directory = ann_and_bo()
  planned = directory.upload(:personnel, [row("1", "Ann", "b"), row("2", "Bo", "a")])
  expect planned.effects() == [(1, :updated), (2, :updated)]
  expect directory.person(1).value(:name) == "Ann" and directory.person(1).value(:email) == "b"
  expect directory.person(2).value(:name) == "Bo" and directory.person(2).value(:email) == "a"
}

test "someone who is left out is deactivated once, and comes back as the same person" {
  var directory = ann_and_bo()
  expect directory.upload(:personnel, [row("1", "Ann", "a")]).effects() == [(2, :deactivated)]
  expect directory.upload(:personnel, [row("1", "Ann", "a")]) == Plan {}
  planned = directory.upload(:personnel, [row("1", "Ann", "a"), row("2", "Bo Li", "c")])
  expect planned.effects() == [(2, :reactivated)] and planned.newcomers.is_empty()
}

test "each list has its own ids, and drops only its own people" {
  var directory = ann_and_bo()
  cy = row("1", "Cy", "c")
  expect directory.upload(:contractor, [cy]) == Plan { newcomers: [cy] }
  expect directory.upload(:contractor, []).effects() == [(3, :deactivated)]
}
