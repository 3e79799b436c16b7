// Finds the person that each row of a snapshot is about: by the list's id, and then by email.
import json { Json }
import sql { Row }
import unicode
import ./people { Entry, Listing, People, Person, current_entry, person_in }
import ./sources { Roster }

pub type Doubt =
  | name_differs    // The email is a current person's, but the name isn't theirs.
  | former_email    // The email was someone's when a list dropped them, and may have been reused.
  | several_people  // The email points to more than one person.
  | several_rows    // Another row's email points to the same person.
  | email_taken     // The row would give someone an email that another active person has.
  | hidden_match    // Only contractor values that the profile doesn't show match a personnel row.

pub Doubt is Json
pub Doubt is Row

// A row that waits for an administrator. `candidates` are the people that it may be about.
pub data Hold is Row { entry: Entry, doubt: Doubt, candidates: List<Int> }
pub Hold is Json { entry as "row" }

pub type Match = person(Int) | newcomer | held(Doubt, List<Int>)

// An administrator's word on who a held row is. It's someone new if `person_id` is none.
pub data Decision { row_id: Text, person_id: Int? }

// Returns a match for each row, in order. No two rows have the same id or email.
pub fn match_rows(
  people: People,
  roster: Roster,
  rows: [Entry],
  decision: Decision?,
) -> List<Match> {
  claim result.size == rows.size

  // A known id goes to the person who has it, whatever any row's email is. Unlike the next claim,
  // this holds even if the task isn't valid. The first claim of `plan` needs that.
  claim if decision is none {
    every at, row in rows {
      if any _, person in people { has_id(person, roster, row.id) } {
        result[at] is :person(found)
          and people.get(found) is some(person)
          and has_id(person, roster, row.id)
      }
    }
  }

  // Every row gets just the match that the rules give it.
  spec task = Task { people, roster, rows, decision }
  claim if task.is_valid() {
    every at, row in rows { task.is_right_match(row, result[at]) }
  }

  var by_id = people_by_id(people, roster)
  if decision is some(decided) and decided.person_id is some(person_id) {
    by_id[decided.row_id] = person_id
  }

  prove if task.is_valid() {
    every row in rows {
      every person_id: Int {
        (by_id.get(row.id) == person_id) == task.names(row, person_id)
      }
    }
  }

  // Someone whom an id has found can't be found again by an email. That's what lets an email move
  // from one person to another.
  named = Set.of(rows.filter_map(row => by_id.get(row.id)))
  prove if task.is_valid() {
    every person_id: Int { named.has(person_id) == task.is_named(person_id) }
  }

  by_email = people_by_email(people, named)
  pointed_to = rows.map(row => {
    if by_id.has(row.id) or decision?.row_id == row.id { return List<Int>() }
    (by_email.get(row.email) else return List<Int>()).sorted()
  })

  prove every ids in pointed_to { is_ascending(ids) }
  prove if task.is_valid() {
    every at, row in rows {
      every person_id: Int {
        pointed_to[at].has(person_id) == task.points_to(row, person_id)
      }
    }
  }

  contested = in_several(pointed_to)
  prove if task.is_valid() {
    every at, row in rows {
      every person_id in pointed_to[at] {
        contested.has(person_id) == task.is_contested(row, person_id)
      }
    }
  }

  List.filled_by(rows.size, at => {
    (row, candidates) = (rows[at], pointed_to[at])
    if by_id.get(row.id) is some(person_id) { return :person(person_id) }
    if candidates.is_empty() { return :newcomer }
    [person_id] = candidates else return :held(:several_people, candidates)
    if contested.has(person_id) { return :held(:several_rows, candidates) }
    if doubt_about(row, person_in(people, person_id)) is some(doubt) {
      :held(doubt, candidates)
    } else {
      :person(person_id)
    }
  })
}

// Returns the ids that are in more than one of the lists.
fn in_several(lists: [List<Int>]) -> Set<Int> {
  claim every id: Int {
    result.has(id) == any j in 0..lists.size {
      lists[j].has(id) and any i in 0..j { lists[i].has(id) }
    }
  }

  var seen = Set<Int>(), several = Set<Int>()
  for at, ids in lists {
    invariant every id: Int {
      seen.has(id) == any i in 0..at { lists[i].has(id) }
    }

    invariant every id: Int {
      several.has(id) == any j in 0..at {
        lists[j].has(id) and any i in 0..j { lists[i].has(id) }
      }
    }

    several.extend(ids.filter(id => seen.has(id)))
    seen.extend(ids)
  }

  several
}

// A list's id keeps its person after they're dropped.
pub fn people_by_id(people: People, roster: Roster) -> Map<Text, Int> {
  claim every _, person in people {
    if person.listing(roster) is some(listing) { result.has(listing.entry.id) }
  }

  claim every id, person_id in result {
    people.get(person_id) is some(person) and has_id(person, roster, id)
  }

  var by_id = Map<Text, Int>()
  for person_id, person in people {
    if person.listing(roster) is some(listing) { by_id[listing.entry.id] = person_id }
  }

  by_id
}

// This has each list's email for a person, and not only the one that their profile shows.
fn people_by_email(people: People, except: Set<Int>) -> Map<Text, List<Int>> {
  claim every email: Text {
    every person_id: Int {
      is_under(result, email, person_id)
        == (people.get(person_id) is some(person)
          and has_email(person, email)
          and not except.has(person_id))
    }
  }

  claim every _, ids in result { has_no_repeats(ids) }

  var by_email = Map<Text, List<Int>>()
  for person_id, person in people {
    invariant every email: Text {
      every id: Int {
        is_under(by_email, email, id)
          == (people.get(id) is some(done)
            and has_email(done, email)
            and not except.has(id)
            and not _rest.has(id))
      }
    }

    if except.has(person_id) { continue }
    for roster in Roster.all {
      listing = person.listing(roster) else continue
      put_under(edit by_email, listing.entry.email, person_id)
    }
  }

  by_email
}

fn put_under(edit by_email: Map<Text, List<Int>>, email: Text, person_id: Int) {
  claim every other: Text {
    every id: Int {
      is_under(by_email, other, id)
        == (is_under(old by_email, other, id) or (other == email and id == person_id))
    }
  }

  claim if every _, ids in old by_email { has_no_repeats(ids) } {
    every _, ids in by_email { has_no_repeats(ids) }
  }

  by_email.get_or_insert(email, []).push_unique(person_id)
}

spec fn is_under(by_email: Map<Text, List<Int>>, email: Text, person_id: Int) -> Bool {
  by_email.get(email) is some(ids) and ids.has(person_id)
}

// Says why a row may not be about the one person that its email points to.
fn doubt_about(row: Entry, person: Person) -> Doubt? {
  claim result == doubt_of(person, row)

  var doubt = Doubt.former_email
  for roster in Roster.all {
    listing = person.listing(roster) else continue
    if listing.dropped_at is not none or listing.entry.email != row.email { continue }
    if is_same_name(listing.entry.name, row.name) { return none }
    doubt = :name_differs
  }

  doubt
}

pub fn is_same_name(a: Str, b: Str) -> Bool { unicode.name_key(a) == unicode.name_key(b) }

// ## The rules
// These call none of the code above, so that one slip can't change both.

// A snapshot to be matched with the directory, and any decision about one of its rows.
pub data Task { people: People, roster: Roster, rows: List<Entry>, decision: Decision? }

pub spec fn Task.is_valid(self) -> Bool {
  has_unique_ids(@people, @roster) and are_distinct(@rows) and @is_decision_allowed()
}

// A unique index keeps this true of the database.
pub spec fn has_unique_ids(people: People, roster: Roster) -> Bool {
  every first_id, first in people {
    every second_id, second in people {
      if first.listing(roster) is some(listing) and has_id(second, roster, listing.entry.id) {
        first_id == second_id
      }
    }
  }
}

pub spec fn are_distinct(rows: [Entry]) -> Bool {
  every i in 0..rows.size {
    every j in 0..rows.size {
      if i != j { rows[i].id != rows[j].id and rows[i].email != rows[j].email }
    }
  }
}

// A known id stays with its person, and nobody gets a second row.
pub spec fn Task.is_decision_allowed(self) -> Bool {
  decided = @decision else return true
  (every person_id, person in @people {
    if has_id(person, @roster, decided.row_id) { decided.person_id == person_id }
  })
    and if decided.person_id is some(chosen) {
      @people.get(chosen) is some(person) and every row in @rows {
        if has_id(person, @roster, row.id) { row.id == decided.row_id }
      }
    }
}

pub spec fn Task.is_decided(self, row: Entry) -> Bool {
  @decision is some(decided) and decided.row_id == row.id
}

// The row has this person's id, or the administrator has said that it's theirs.
pub spec fn Task.names(self, row: Entry, person_id: Int) -> Bool {
  if @is_decided(row) {
    return @decision is some(decided) and decided.person_id == person_id
  }

  @people.get(person_id) is some(person) and has_id(person, @roster, row.id)
}

pub spec fn Task.is_named(self, person_id: Int) -> Bool {
  any row in @rows { @names(row, person_id) }
}

pub spec fn Task.is_unknown(self, row: Entry) -> Bool {
  not @is_decided(row) and every _, person in @people { not has_id(person, @roster, row.id) }
}

// The row's id is unknown, and either list has its email for this person, whom no row names.
pub spec fn Task.points_to(self, row: Entry, person_id: Int) -> Bool {
  @is_unknown(row)
    and @people.get(person_id) is some(person)
    and has_email(person, row.email)
    and not @is_named(person_id)
}

pub spec fn Task.is_contested(self, row: Entry, person_id: Int) -> Bool {
  any other in @rows { other.id != row.id and @points_to(other, person_id) }
}

// Why a row is held, if it points to this person and nobody else.
pub spec fn Task.doubt(self, row: Entry, person_id: Int) -> Doubt? {
  opaque

  if @is_contested(row, person_id) { return :several_rows }
  doubt_of(try @people.get(person_id), row)
}

// This goes by ids and emails alone. plans/rules.stet holds more rows.
pub spec fn Task.is_right_match(self, row: Entry, found: Match) -> Bool {
  match found {
    :person(person_id) => @names(row, person_id)
      or (@doubt(row, person_id) is none
        and every other: Int { @points_to(row, other) == (other == person_id) })
    :newcomer => every person_id: Int {
      not @names(row, person_id) and not @points_to(row, person_id)
    }
    :held(doubt, candidates) => candidates.size > 0
      and is_ascending(candidates)
      and (every person_id: Int { candidates.has(person_id) == @points_to(row, person_id) })
      and if candidates.size > 1 {
        doubt == :several_people
      } else {
        @doubt(row, candidates[0]) == doubt
      }
  }
}

pub spec fn has_no_repeats<T: Equal>(items: [T]) -> Bool {
  every i in 0..items.size {
    every j in 0..items.size {
      if i != j { items[i] != items[j] }
    }
  }
}

pub spec fn is_ascending(ids: [Int]) -> Bool {
  every j in 0..ids.size {
    every i in 0..j { ids[i] < ids[j] }
  }
}

pub spec fn has_email(person: Person, email: Text) -> Bool {
  person.personnel?.entry.email == email or person.contractor?.entry.email == email
}

pub spec fn doubt_of(person: Person, row: Entry) -> Doubt? {
  if vouches_for(person.personnel, row) or vouches_for(person.contractor, row) { return none }
  is_current = current_entry(person, :personnel)?.email == row.email
    or current_entry(person, :contractor)?.email == row.email
  if is_current { :name_differs } else { :former_email }
}

pub spec fn has_id(person: Person, roster: Roster, id: Text) -> Bool {
  stored = if roster == :personnel { person.personnel } else { person.contractor }
  stored is some(listing) and listing.entry.id == id
}

pub spec fn vouches_for(stored: Listing?, row: Entry) -> Bool {
  stored is some(listing)
    and listing.dropped_at is none
    and listing.entry.email == row.email
    and unicode.name_key(listing.entry.name) == unicode.name_key(row.name)
}
