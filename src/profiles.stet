// Shows people and their groups, with the source of each value, and lets people edit their own.
import error
import json { Json }
import sql { Row }
import server/db { Page, Tx }
import server/http
import server/owned
import server/verbs { Verbs }
import ./access { Bearer, Member, Reader }
import ./directory
import ./people { Field, Person, current_entry }
import ./snapshots { Words, tidy_value }
import ./sources { Roster, Source }

pub fn add_routes(edit router: http.Router<Bearer>) {
  router.query("GET /people", list_people)
  router.query("GET /people/:id", show_person)
  router.query("GET /groups", list_groups)
  router.query("GET /me", show_me)
  router.change("PATCH /me", edit_me, key: :ignored)
}

data Sourced is Json { value: Text, source: Source }
data Membership is Json { name: Text, source: Roster }

// A field that's blank is left out. A group that both lists give is there once for each.
data Profile is Json {
  id: Int,
  is_active: Bool,
  listed_by: List<Roster>,
  fields: Map<Text, Sourced>,
  groups: List<Membership>,
}

fn profile_of(id: Int, person: Person) -> Profile {
  claim every field: Field {
    result.fields.get(field.name)?.value == person.value(field)
      and if result.fields.get(field.name) is some(shown) { shown.source == person.owner(field) }
  }

  claim every name, _ in result.fields {
    any field: Field { field.name == name }
  }

  claim result.id == id and result.is_active == person.is_active()
  claim every roster: Roster {
    result.listed_by.has(roster) == (current_entry(person, roster) is not none)
  }

  // A group is shown beside a list exactly if that list has the person now, and puts them in it.
  claim every shown: Membership {
    result.groups.has(shown)
      == (current_entry(person, shown.source) is some(entry) and entry.groups.has(shown.name))
  }

  var fields = Map<Text, Sourced>()
  for field in Field.all {
    if person.value(field) is some(value) {
      fields[field.name] = Sourced { value, source: person.owner(field) }
    }
  }

  listed_by = Roster.all.filter(roster => person.is_listed_by(roster))
  groups = Roster.all.flat_map(source => person.groups_from(source)
    .map(name => Membership { name, source }))
  Profile { id, is_active: person.is_active(), listed_by, fields, groups }
}

fn find_profile(edit tx: Tx, id: Int) -> Profile {
  profile_of(id, error.found(directory.find(edit tx, [id]).get(id)))
}

fn show_person(reader: Reader, edit tx: Tx, id: Int) -> Profile {
  profile = find_profile(edit tx, id)
  if not profile.is_active and not reader.sees_leavers { fail error.not_found() }
  profile
}

fn show_me(me: Member, edit tx: Tx) -> Profile { find_profile(edit tx, me.person_id) }

// A field that a list owns isn't here, so it's refused as unknown.
data Edits is Json, Row {
  preferred_name: Words? = none,
  phone: Words? = none,
  location: Words? = none,
}

// A null or a blank clears a field. For the phone, that hands it back to the list.
fn edit_me(me: Member, edit tx: Tx, patch: http.Patch<Edits>) -> http.Response {
  own = access.own_person(me)
  current = tx.one<Edits>("select * from {own} for no key update") else fail access.token_replaced()
  edits = patch.applied_to(current)
  tx.must_change("""
    update {own} set
      preferred_name = {tidy_value(edits.preferred_name)},
      phone = {tidy_value(edits.phone)},
      location = {tidy_value(edits.location)}
    """)
  http.json(200, json.encode(find_profile(edit tx, me.person_id)))
}

type Paging = owned.Wanted<100>

data Filter is http.Query { is_active: Bool = true, email: Text? = none, group: Text? = none }
data PersonId is Row { id: Int }

fn list_people(reader: Reader, edit tx: Tx, filter: Filter, paging: Paging) -> Page<Profile> {
  if not filter.is_active and not reader.sees_leavers { fail error.forbidden() }
  (open, current) = (access.open_listings(), access.current_listings())
  var rows = access.persons()
  if filter.is_active {
    rows = rows.where("id in (select found.person_id from {current} found)")
  } else {
    rows = rows.where("""
      exists (select 1 from {open} found where found.person_id = person.id)
      and not exists (select 1 from {current} found where found.person_id = person.id)
      """)
  }

  if filter.email is some(text) {
    showing = people_showing(edit tx, snapshots.tidy_email(text))
    rows = rows.where("id = any({showing})")
  }

  if filter.group is some(text) {
    wanted: List<Text> = [snapshots.tidy_group(text)]
    rows = rows.where(
      "id in (select found.person_id from {current} found where found.groups @> {wanted}::text[])"
    )
  }

  page = tx.page<PersonId>(rows, "id", paging.page())
  found = directory.find(edit tx, page.items.map(item => item.id))
  Page { items: found.map((id, person) => profile_of(id, person)), next: page.next }
}

// A list that doesn't own someone's email may have another for them, which isn't to be shown.
// They're left out before the page is cut, or its `next` would give that away.
fn people_showing(edit tx: Tx, email: Text) -> List<Int> {
  ids = tx.all<Int>("select person_id from {access.open_listings()} where email = {email}")
  directory.find(edit tx, ids)
    .filter_map((id, person) => if person.value(:email) == email { id } else { none })
}

data Group is Json, Row { name: Text, members: Int }

fn list_groups(_: Reader, edit tx: Tx, paging: Paging) -> Page<Group> {
  groups: sql.Rows<Group> = """
    select joined.name, count(distinct person_id) as members
    from {access.current_listings()} cross join unnest(groups) joined (name)
    group by joined.name
    """
  tx.page<Group>(groups, "name", paging.page())
}
