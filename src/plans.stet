// Works out what a snapshot changes. A plan's listings and holds are all for the snapshot's own
// list, so it can't touch what another source said.
import ./matching { Hold }
import ./people { Entry, Listing, People, Person }
import ./sources { Roster }

pub type Effect = updated | deactivated | reactivated

pub data Change { person_id: Int, listing: Listing, effect: Effect }

pub data Plan {
  newcomers: List<Entry> = [],
  changes: List<Change> = [],
  opened_holds: List<Hold> = [],
  closed_holds: List<Text> = [],  // their rows' ids
}

// What a snapshot says about one person.
type Mention =
  | row(Entry)
  | maybe  // A held row may be about them, so they stay as they are until that's decided.
  | absent

// `held` has the list's rows that are waiting from before.
pub fn plan(people: People, roster: Roster, held: [Hold], rows: [Entry], now: Moment) -> Plan {
  var result = Plan {}, mentions = Map<Int, Mention>(), holds = List<Hold>()
  for at, found in matching.match_rows(people, roster, rows) {
    match found {
      :person(person_id) => mentions[person_id] = :row(rows[at])
      :newcomer => result.newcomers.push(rows[at])
      :held(doubt, candidates) => {
        for person_id in candidates { mentions[person_id] = :maybe }
        holds.push(Hold { entry: rows[at], doubt, candidates })
      }
    }
  }

  result.opened_holds = without(holds, held)
  result.closed_holds = without(held, holds).map(hold => copy hold.entry.id)

  for person_id, person in people {
    before = person.listing(roster)
    listing = next_listing(before, mentions.get(person_id) else :absent, now) else continue
    if before == listing { continue }
    effect = effect_of(person, person.with_listing(roster, listing))
    result.changes.push(Change { person_id, listing, effect })
  }

  result
}

fn without(holds: [Hold], others: [Hold]) -> List<Hold> {
  unwanted = Set.of(others)
  holds.filter(hold => not unwanted.has(hold))
}

fn next_listing(before: Listing?, mention: Mention, now: Moment) -> Listing? {
  match mention {
    :row(entry) => Listing { entry }
    :maybe => before
    :absent => {
      listing = try before
      Listing { entry: listing.entry, dropped_at: listing.dropped_at else now }
    }
  }
}

fn effect_of(before: Person, after: Person) -> Effect {
  if before.is_active() == after.is_active() { return :updated }
  if after.is_active() { :reactivated } else { :deactivated }
}
