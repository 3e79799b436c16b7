// Finds the person that each row of a snapshot is about: by the list's id, and then by email.
import json { Json }
import sql { Row }
import unicode
import ./people { Entry, Listing, People, Person, person_in }
import ./sources { Roster }

pub type Doubt =
  | name_differs    // The email is a current person's, but the name isn't theirs.
  | former_email    // The email was someone's when a list dropped them, and may have been reused.
  | several_people  // The email points to more than one person.
  | several_rows    // Another row's email points to the same person.
  | email_taken     // The row would give someone an email that another active person has.

pub Doubt is Json
pub Doubt is Row

// A row that waits for an administrator. `candidates` are the people that it may be about.
pub data Hold is Row { entry: Entry, doubt: Doubt, candidates: List<Int> }

pub type Match = person(Int) | newcomer | held(Doubt, List<Int>)

// An administrator's word on who a held row is. It's someone new if `person_id` is none.
pub data Decision { row_id: Text, person_id: Int? }

// Returns a match for each row, in order. No two rows have the same id or email.
pub fn match_rows(
  people: People,
  roster: Roster,
  rows: [Entry],
  decision: Decision?,
) -> List<Match> {
  // A known id goes to the person who has it, whatever any row's email is.
  claim result.size == rows.size
  claim if decision is none {
    every at, row in rows {
      if any _, person in people { has_id(person, roster, row.id) } {
        result[at] is :person(found)
          and people.get(found) is some(person)
          and has_id(person, roster, row.id)
      }
    }
  }

  var by_id = people_by_id(people, roster)
  if decision is some(decided) and decided.person_id is some(person_id) {
    by_id[decided.row_id] = person_id
  }

  // Someone whom an id has found can't be found again by an email. That's what lets an email move
  // from one person to another.
  by_email = people_by_email(people, Set.of(rows.filter_map(row => by_id.get(row.id))))
  var rows_pointing_to = Map<Int, Int>()
  for row in rows {
    if by_id.has(row.id) or decision?.row_id == row.id { continue }
    for person_id in by_email.get(row.email) else continue { rows_pointing_to.increment(person_id) }
  }

  rows.map(row => {
    if by_id.get(row.id) is some(person_id) { return :person(person_id) }
    if decision?.row_id == row.id { return :newcomer }
    candidates = by_email.get(row.email) else return :newcomer
    [person_id] = candidates else return :held(:several_people, candidates)
    if rows_pointing_to.get(person_id) != 1 { return :held(:several_rows, candidates) }
    if doubt_about(row, person_in(people, person_id)) is some(doubt) {
      :held(doubt, candidates)
    } else {
      :person(person_id)
    }
  })
}

// A list's id keeps its person after they're dropped.
pub fn people_by_id(people: People, roster: Roster) -> Map<Text, Int> {
  claim every _, person in people {
    if person.listing(roster) is some(listing) { result.has(listing.entry.id) }
  }

  claim every id, person_id in result {
    people.get(person_id) is some(person) and has_id(person, roster, id)
  }

  var by_id = Map<Text, Int>()
  for person_id, person in people {
    if person.listing(roster) is some(listing) { by_id[listing.entry.id] = person_id }
  }

  by_id
}

// This has each list's email for a person, and not only the one that their profile shows.
fn people_by_email(people: People, except: Set<Int>) -> Map<Text, List<Int>> {
  var by_email = Map<Text, List<Int>>()
  for person_id, person in people {
    if except.has(person_id) { continue }
    for roster in Roster.all {
      listing = person.listing(roster) else continue
      by_email.get_or_insert(listing.entry.email, []).push_unique(person_id)
    }
  }

  by_email
}

// Says why a row may not be about the one person that its email points to.
fn doubt_about(row: Entry, person: Person) -> Doubt? {
  claim (result is none)
    == (vouches_for(person.personnel, row) or vouches_for(person.contractor, row))

  var doubt = Doubt.former_email
  for roster in Roster.all {
    listing = person.listing(roster) else continue
    if listing.dropped_at is not none or listing.entry.email != row.email { continue }
    if is_same_name(listing.entry.name, row.name) { return none }
    doubt = :name_differs
  }

  doubt
}

fn is_same_name(a: Str, b: Str) -> Bool { unicode.name_key(a) == unicode.name_key(b) }

pub spec fn has_id(person: Person, roster: Roster, id: Text) -> Bool {
  stored = if roster == :personnel { person.personnel } else { person.contractor }
  stored is some(listing) and listing.entry.id == id
}

spec fn vouches_for(stored: Listing?, row: Entry) -> Bool {
  stored is some(listing)
    and listing.dropped_at is none
    and listing.entry.email == row.email
    and unicode.name_key(listing.entry.name) == unicode.name_key(row.name)
}
