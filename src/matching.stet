// Finds the person that each row of a snapshot is about.
import ./people { Entry, People }
import ./sources { Roster }

pub type Match = person(Int) | newcomer

// Returns a match for each row, in order. No two rows have the same id or email.
pub fn match_rows(people: People, roster: Roster, rows: [Entry]) -> List<Match> {
  by_id = people_by_id(people, roster)
  rows.map(row => if by_id.get(row.id) is some(person_id) { :person(person_id) } else { :newcomer })
}

// A list's id keeps its person after they're dropped.
fn people_by_id(people: People, roster: Roster) -> Map<Text, Int> {
  var by_id = Map<Text, Int>()
  for person_id, person in people {
    if person.listing(roster) is some(listing) { by_id[listing.entry.id] = person_id }
  }

  by_id
}
