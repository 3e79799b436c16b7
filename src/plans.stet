// Works out what a snapshot changes. A plan only has listings, and all are for the snapshot's own
// list, so it can't touch what another source said.
import ./matching
import ./people { Entry, Listing, People, Person }
import ./sources { Roster }

pub type Effect = updated | deactivated | reactivated

pub data Change { person_id: Int, listing: Listing, effect: Effect }

pub data Plan { newcomers: List<Entry> = [], changes: List<Change> = [] }

// What a snapshot says about one person.
type Mention = row(Entry) | absent

pub fn plan(people: People, roster: Roster, rows: [Entry], now: Moment) -> Plan {
  var result = Plan {}, mentions = Map<Int, Mention>()
  for at, found in matching.match_rows(people, roster, rows) {
    match found {
      :person(person_id) => mentions[person_id] = :row(rows[at])
      :newcomer => result.newcomers.push(rows[at])
    }
  }

  for person_id, person in people {
    before = person.listing(roster)
    listing = next_listing(before, mentions.get(person_id) else :absent, now) else continue
    if before == listing { continue }
    effect = effect_of(person, person.with_listing(roster, listing))
    result.changes.push(Change { person_id, listing, effect })
  }

  result
}

fn next_listing(before: Listing?, mention: Mention, now: Moment) -> Listing? {
  match mention {
    :row(entry) => Listing { entry }
    :absent => {
      listing = try before
      Listing { entry: listing.entry, dropped_at: listing.dropped_at else now }
    }
  }
}

fn effect_of(before: Person, after: Person) -> Effect {
  if before.is_active() == after.is_active() { return :updated }
  if after.is_active() { :reactivated } else { :deactivated }
}
