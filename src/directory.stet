// Reads people from the database, saves plans to it, and undoes them.
part reversal

import sql { Row }
import server/db { Tx }
import ./access { Origin }
import ./matching { Hold }
import ./people { Entry, Listing, OwnEdits, People, Person }
import ./plans { Plan }
import ./snapshots
import ./sources { Roster }
import ./turns

data StoredListing is Row { person_id: Int, source: Roster, listing: Listing }

fn people_from(take rows: List<StoredListing>) -> People {
  var found = Map<Int, Person>()
  for row in take rows {
    edit person = found.get_or_insert(row.person_id, Person {})
    person = person.with_listing(row.source, row.listing)
  }

  found
}

// ## Reading for profiles

// Reads all that both lists say of these people, but not their own edits.
pub fn find_without_edits(edit tx: Tx, ids: [Int]) -> People {
  people_from(
    tx.all<StoredListing>(
      "select * from {access.open_listings()} where person_id = any({ids}) order by person_id"
    )
  )
}

data StoredEdits is Row { id: Int, own: OwnEdits }

// Reads people with their own edits, and whoever has an id that their rows give as a manager. The
// listings come from one statement, or a write could see a row from before an upload and the id's
// holder from after it.
pub fn find_with_edits_and_managers(edit tx: Tx, ids: [Int]) -> People {
  // Each id is looked up by itself. Given several, just after a large upload, Postgres would scan
  // all of personnel for them.
  open = access.open_listings()
  var found = people_from(tx.all<StoredListing>("""
    select * from {open}
    where person_id = any({ids}::bigint[] || array(
      select (
        select holder.person_id from {open} holder
        where holder.source = {Roster.personnel} and holder.source_id = managed.manager)
      from {open} managed where managed.person_id = any({ids})))
    """))
  for row in tx.all<StoredEdits>("select * from {access.persons()} where id = any({ids})") {
    if edit found.get(row.id) is some(person) { person.own = row.own }
  }

  found
}

// ## Reading for a plan

// People as one list's plan needs them, and not fit to show. The other list's rows are only
// outlines, with a name, an email and when they were dropped. Their ids, groups and other values
// are blank, since that list can pile up more of those than a request has memory for.
pub type PlanInput { pub readonly outlined: People }

data KnownId is Row { person_id: Int, source_id: Text }

// Reads the people whom a plan for this list can depend on, and no other leavers. `rows` may leave
// out any that the list already has just as they are. `chosen` is whoever a decision names.
pub fn concerned(
  edit tx: Tx,
  roster: Roster,
  held: [Hold],
  rows: [Entry],
  chosen: Int? = none,
) -> PlanInput {
  known = listed_or_returning(edit tx, roster, rows)
  var ids = known.map(found => found.person_id)
  ids += email_holders(edit tx, roster, rows, known)
  ids += held.flat_map(hold => copy hold.candidates)
  if chosen is some(person_id) { ids.push(person_id) }
  find_with_other_list_outlined(edit tx, roster, ids)
}

// Everyone who is on the list, and anyone it has dropped whose id is in a row.
fn listed_or_returning(edit tx: Tx, roster: Roster, rows: [Entry]) -> List<KnownId> {
  var known = tx.all<KnownId>("select person_id, source_id from {access.whole_list(roster)}")
  listed_ids = Set.of(known.map(found => found.source_id[..]))
  other_ids = rows.filter_map(row => if listed_ids.has(row.id) { none } else { copy row.id })
  known += tx.all<KnownId>("""
    select person_id, source_id from {access.open_listings()}
    where source = {roster} and source_id = any({other_ids})
    """)
  known
}

// A row with an unknown id may be anyone who has its email, even a leaver. A row with a known id
// can only take its email from someone who has it now, and `known` has those of this list.
fn email_holders(edit tx: Tx, roster: Roster, rows: [Entry], known: [KnownId]) -> List<Int> {
  known_ids = Set.of(known.map(found => found.source_id[..]))
  var of_known_ids = List<Text>(), of_unknown_ids = List<Text>()
  for row in rows {
    if known_ids.has(row.id) {
      of_known_ids.push(row.email)
    } else {
      of_unknown_ids.push(row.email)
    }
  }

  pointed_to = tx.all<Int>(
    "select person_id from {access.open_listings()} where email = any({of_unknown_ids})"
  )
  in_the_way = tx.all<Int>("""
    select person_id from {access.current_listings()}
    where source <> {roster} and email = any({of_known_ids})
    """)
  pointed_to + in_the_way
}

fn find_with_other_list_outlined(edit tx: Tx, roster: Roster, ids: [Int]) -> PlanInput {
  rows = tx.all<StoredListing>("""
    select person_id, source, name, email, dropped_at,
      case when source = {roster} then source_id else '' end as source_id,
      case when source = {roster} then title end as title,
      case when source = {roster} then department end as department,
      case when source = {roster} then agency end as agency,
      case when source = {roster} then phone end as phone,
      case when source = {roster} then manager end as manager,
      case when source = {roster} then groups else '\{}' end as groups
    from {access.open_listings()} where person_id = any({ids}) order by person_id
    """)
  PlanInput { outlined: people_from(rows) }
}

pub fn held_rows(edit tx: Tx, roster: Roster) -> List<Hold> {
  tx.all<Hold>("select * from {access.holds_of(roster)} where closed_in is null order by id")
}

// The upload that the list now stands at.
pub fn latest_upload(edit tx: Tx, roster: Roster) -> Int? {
  tx.one<Int>(
    "select id from {access.uploads_of(roster)} where reversed_at is null order by id desc limit 1"
  )
}

// ## Saving a plan, and undoing it

pub fn save(edit tx: Tx, roster: Roster, upload_id: Int, plan: Plan) {
  tx.execute("set constraints all deferred")
  save_listings(edit tx, roster, upload_id, plan)
  save_holds(edit tx, roster, upload_id, plan)

  // A foreign key takes a query for each row, so those are checked last, with their plans reused.
  turns.reuse_query_plans(edit tx)
  tx.execute("set constraints all immediate")
}

data NewListing is Row { stored: StoredListing, opened_in: Int }

fn save_listings(edit tx: Tx, roster: Roster, upload_id: Int, plan: Plan) {
  // This comes first, since someone whose listing has just been closed would seem to be removed.
  new_ids = ids_for(edit tx, roster, plan.newcomers)

  listings = access.listings_of(roster)
  changed_ids = plan.changes.map(change => change.person_id)
  tx.execute("""
    update {listings} set closed_in = {upload_id}
    where closed_in is null and person_id = any({changed_ids})
    """)

  var opened = plan.changes.map(change => (change.person_id, copy change.listing))
  for at, person_id in new_ids {
    opened.push((person_id, Listing { entry: plan.newcomers[at] }))
  }

  _ = tx.insert_all(listings, opened.map(((person_id, listing)) => NewListing {
    stored: StoredListing { person_id, source: roster, listing },
    opened_in: upload_id,
  }))
}

// Returns a person's id for each newcomer. If a reversal removed someone who was created from the
// same id and email, it's theirs, so they get back their own edits and their token. A list can
// reuse an id and an email, so there may be several. Then it's the last to be removed.
fn ids_for(edit tx: Tx, roster: Roster, newcomers: [Entry]) -> List<Int> {
  sent_ids = newcomers.map(entry => copy entry.id)
  removed = tx.all<Origin>("""
    select * from {access.persons()}
    where removal_order is not null and first_source = {roster} and first_source_id = any({sent_ids})
      and not exists (select 1 from {access.open_listings()} found where found.person_id = person.id)
    order by removal_order, id
    """)

  // An older build may have spelled their email another way.
  var ids = Map.of(removed, origin => {
    (
      (origin.first_source_id, origin.first_email.map(email => snapshots.tidy_email(email))),
      origin.id,
    )
  })

  unseen = newcomers.filter(entry => not ids.has((entry.id, entry.email)))
  (source_ids, emails) = (unseen.map(entry => copy entry.id), unseen.map(entry => copy entry.email))
  for origin in access.add_persons(edit tx, roster, source_ids, emails) {
    ids[(origin.first_source_id, origin.first_email)] = origin.id
  }

  newcomers.map(entry => ids.get((entry.id, entry.email)) else panic("each was found or added"))
}

data NewHold is Row { source: Roster, hold: Hold, opened_in: Int }

fn save_holds(edit tx: Tx, roster: Roster, upload_id: Int, plan: Plan) {
  holds = access.holds_of(roster)
  tx.execute("""
    update {holds} set closed_in = {upload_id}
    where closed_in is null and source_id = any({plan.closed_holds})
    """)
  _ = tx.insert_all(holds, plan.opened_holds.map(hold => NewHold {
    source: roster,
    hold,
    opened_in: upload_id,
  }))
}

// Undoes all that was saved under the list's latest upload. Someone who is left with no listing is
// no longer in the directory.
pub fn undo(edit tx: Tx, roster: Roster, upload_id: Int) {
  (listings, holds) = (access.listings_of(roster), access.holds_of(roster))
  touched =
    tx.execute_all<Int>("delete from {listings} where opened_in = {upload_id} returning person_id")
  tx.execute("update {listings} set closed_in = null where closed_in = {upload_id}")
  tx.execute("delete from {holds} where opened_in = {upload_id}")
  tx.execute("update {holds} set closed_in = null where closed_in = {upload_id}")
  access.note_removals(edit tx, touched)
}
