// Shows people, with the source of each value.
import error
import json { Json }
import server/db { Tx }
import server/http
import server/verbs { Verbs }
import ./access { Admin }
import ./directory
import ./people { Field, Person }
import ./sources { Roster, Source }

pub fn add_routes(edit router: http.Router<Text>) { router.query("GET /people/:id", show_person) }

data Sourced is Json { value: Text, source: Source }

// A field that's blank is left out.
data Profile is Json {
  id: Int,
  is_active: Bool,
  listed_by: List<Roster>,
  fields: Map<Text, Sourced>,
}

fn profile_of(id: Int, person: Person) -> Profile {
  var fields = Map<Text, Sourced>()
  for field in Field.all {
    if person.value(field) is some(value) {
      fields[field.name] = Sourced { value, source: person.owner(field) }
    }
  }

  listed_by = Roster.all.filter(roster => person.is_listed_by(roster))
  Profile { id, is_active: person.is_active(), listed_by, fields }
}

fn show_person(_: Admin, edit tx: Tx, id: Int) -> Profile {
  profile_of(id, error.found(directory.find(edit tx, [id]).get(id)))
}
