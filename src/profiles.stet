// Shows people and their groups, with the source of each value, and lets people edit their own.
import error
import json { Json }
import sql { Row }
import server/db { Page, Tx }
import server/http
import server/owned
import server/verbs { Verbs }
import ./access { Bearer, Member, Reader }
import ./directory
import ./matching { has_id, has_unique_ids }
import ./people { Field, People, Person, current_entry, person_in }
import ./snapshots { Words, tidy_value }
import ./sources { Roster, Source }

pub fn add_routes(edit router: http.Router<Bearer>) {
  router.query("GET /people", list_people)
  router.query("GET /people/:id", show_person)
  router.query("GET /groups", list_groups)
  router.query("GET /me", show_me)
  router.change("PATCH /me", edit_me, key: :ignored)
}

data Sourced is Json { value: Text, source: Source }
data Membership is Json { name: Text, source: Roster }

// `source` is the list whose row named them.
data Manager is Json { id: Int, source: Roster, name: Sourced }

// A field that's blank is left out. A group that both lists give is there once for each.
data Profile is Json {
  id: Int,
  is_active: Bool,
  listed_by: List<Roster>,
  fields: Map<Text, Sourced>,
  manager: Manager?,
  groups: List<Membership>,
}

fn profile_of(id: Int, person: Person, manager: Manager?) -> Profile {
  claim every field: Field {
    result.fields.get(field.name)?.value == person.value(field)
      and if result.fields.get(field.name) is some(shown) { shown.source == person.owner(field) }
  }

  claim every name, _ in result.fields {
    any field: Field { field.name == name }
  }

  claim result.id == id and result.is_active == person.is_active() and result.manager == manager
  claim every roster: Roster {
    result.listed_by.has(roster) == (current_entry(person, roster) is not none)
  }

  // A group is shown beside a list exactly if that list has the person now, and puts them in it.
  claim every shown: Membership {
    result.groups.has(shown)
      == (current_entry(person, shown.source) is some(entry) and entry.groups.has(shown.name))
  }

  var fields = Map<Text, Sourced>()
  for field in Field.all {
    if person.value(field) is some(value) {
      fields[field.name] = Sourced { value, source: person.owner(field) }
    }
  }

  listed_by = Roster.all.filter(roster => person.is_listed_by(roster))
  groups = Roster.all.flat_map(source => person.groups_from(source)
    .map(name => Membership { name, source }))
  Profile { id, is_active: person.is_active(), listed_by, fields, manager, groups }
}

// A manager is looked up each time, so they're whoever has the personnel id now. A leaver keeps
// their id, but who they are is only for those who may see leavers.
fn manager_of(id: Int, people: People, sees_leavers: Bool) -> Manager? {
  // Whoever is shown has the id that was named, is someone else, and has their own profile's name.
  claim if result is some(shown) {
    people.get(id)?.named_manager() is some((source, personnel_id))
      and shown.source == source
      and shown.id != id
      and people.get(shown.id) is some(holder)
      and has_id(holder, :personnel, personnel_id)
      and holder.value(:name) == shown.name.value
      and holder.owner(:name) == shown.name.source
  }

  // Anyone else who has that id is shown, unless they're a leaver whom the caller may not see.
  claim if has_unique_ids(people, :personnel)
      and people.get(id)?.named_manager() is some((_, personnel_id)) {
    every holder_id, holder in people {
      if has_id(holder, :personnel, personnel_id) and holder_id != id {
        result?.id == if sees_leavers or holder.is_active() { holder_id } else { none }
      }
    }
  }

  claim if result is some(shown) and not sees_leavers { people.get(shown.id)?.is_active() == true }

  (source, personnel_id) = try person_in(people, id).named_manager()
  for holder_id, holder in people {
    if holder.personnel?.entry.id != personnel_id { continue }
    if holder_id == id or not (holder.is_active() or sees_leavers) { return none }
    name = holder.value(:name) else panic("every row has a name")
    return Manager {
      id: holder_id,
      source,
      name: Sourced { value: name, source: holder.owner(:name) },
    }
  }

  none
}

// It leaves out anyone who isn't in the directory.
fn find_profiles(edit tx: Tx, ids: [Int], sees_leavers: Bool) -> List<Profile> {
  claim if succeeds {
    any directory.find_with_edits_and_managers(_, _) returned found {
      every shown in result { shown.manager == manager_of(shown.id, found, sees_leavers) }
    }
  }

  people = directory.find_with_edits_and_managers(edit tx, ids)
  ids.filter_map(id => profile_of(id, try people.get(id), manager_of(id, people, sees_leavers)))
}

fn find_profile(edit tx: Tx, id: Int, sees_leavers: Bool) -> Profile {
  error.found(find_profiles(edit tx, [id], sees_leavers).first())
}

fn show_person(reader: Reader, edit tx: Tx, id: Int) -> Profile {
  claim before find_profiles(_, _, sees_leavers) { sees_leavers == reader.sees_leavers }

  profile = find_profile(edit tx, id, reader.sees_leavers)
  if not profile.is_active and not reader.sees_leavers { fail error.not_found() }
  profile
}

fn show_me(me: Member, edit tx: Tx) -> Profile {
  claim before find_profiles(_, _, sees_leavers) { not sees_leavers }

  find_profile(edit tx, me.person_id, sees_leavers: false)
}

// A field that a list owns isn't here, so it's refused as unknown.
data Edits is Json, Row {
  preferred_name: Words? = none,
  phone: Words? = none,
  location: Words? = none,
}

// A null or a blank clears a field. For the phone, that hands it back to the list.
fn edit_me(me: Member, edit tx: Tx, patch: http.Patch<Edits>) -> http.Response {
  claim before find_profiles(_, _, sees_leavers) { not sees_leavers }

  own = access.own_person(me)
  current = tx.one<Edits>("select * from {own} for no key update") else fail access.token_replaced()
  edits = patch.applied_to(current)
  tx.must_change("""
    update {own} set
      preferred_name = {tidy_value(edits.preferred_name)},
      phone = {tidy_value(edits.phone)},
      location = {tidy_value(edits.location)}
    """)
  http.json(200, json.encode(show_me(me, edit tx)))
}

type Paging = owned.Wanted<100>

data Filter is http.Query { is_active: Bool = true, email: Text? = none, group: Text? = none }
data PersonId is Row { id: Int }

fn list_people(reader: Reader, edit tx: Tx, filter: Filter, paging: Paging) -> Page<Profile> {
  claim before find_profiles(_, _, sees_leavers) { sees_leavers == reader.sees_leavers }

  if not filter.is_active and not reader.sees_leavers { fail error.forbidden() }
  (open, current) = (access.open_listings(), access.current_listings())
  var rows = access.persons()
  if filter.is_active {
    rows = rows.where("id in (select found.person_id from {current} found)")
  } else {
    rows = rows.where("""
      exists (select 1 from {open} found where found.person_id = person.id)
      and not exists (select 1 from {current} found where found.person_id = person.id)
      """)
  }

  if filter.email is some(text) {
    showing = people_showing(edit tx, snapshots.tidy_email(text))
    rows = rows.where("id = any({showing})")
  }

  if filter.group is some(text) {
    wanted: List<Text> = [snapshots.tidy_group(text)]
    rows = rows.where(
      "id in (select found.person_id from {current} found where found.groups @> {wanted}::text[])"
    )
  }

  page = tx.page<PersonId>(rows, "id", paging.page())
  items = find_profiles(edit tx, page.items.map(item => item.id), reader.sees_leavers)
  Page { items, next: page.next }
}

// A list that doesn't own someone's email may have another for them, which isn't to be shown.
// They're left out before the page is cut, or its `next` would give that away.
fn people_showing(edit tx: Tx, email: Text) -> List<Int> {
  ids = tx.all<Int>("select person_id from {access.open_listings()} where email = {email}")
  directory.find_without_edits(edit tx, ids)
    .filter_map((id, person) => if person.value(:email) == email { id } else { none })
}

data Group is Json, Row { name: Text, members: Int }

fn list_groups(_: Reader, edit tx: Tx, paging: Paging) -> Page<Group> {
  groups: sql.Rows<Group> = """
    select joined.name, count(distinct person_id) as members
    from {access.current_listings()} cross join unnest(groups) joined (name)
    group by joined.name
    """
  tx.page<Group>(groups, "name", paging.page())
}
