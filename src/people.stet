// What each source says about a person, and whose word counts for each field.
//
// The sources' values are kept apart, and a profile is worked out from them when it's read. So no
// source has a way to overwrite another's.
import json { Json }
import sql { Row }
import ./sources { Roster, Source }

// One row of a list. `id` is the list's own identifier for the person.
pub data Entry {
  id: Text,
  name: Text,
  email: Text,
  title: Text? = none,
  department: Text? = none,
  agency: Text? = none,
  phone: Text? = none,
  manager: Text? = none,  // an id in the personnel list, whichever list this row is from
  groups: List<Text> = [],
}

pub Entry is Json
pub Entry is Row { id as "source_id" }

// The last that a list said about a person. It's kept after the list drops them, so that they're
// recognized if they come back.
pub data Listing is Row { entry: Entry, dropped_at: Moment? = none }

pub data OwnEdits is Row {
  preferred_name: Text? = none,
  phone: Text? = none,
  location: Text? = none,
}

pub data Person {
  personnel: Listing? = none,
  contractor: Listing? = none,
  own: OwnEdits = OwnEdits {},
}

pub type People = Map<Int, Person>

pub fn person_in(people: People, id: Int) -> read Person {
  people.get(id) else panic("the id came from these people")
}

pub type Field = name | email | title | department | agency | phone | preferred_name | location

pub fn Person.listing(self, roster: Roster) -> read Listing? {
  match roster {
    :personnel => @personnel
    :contractor => @contractor
  }
}

pub fn Person.with_listing(self, roster: Roster, listing: Listing?) -> Person {
  match roster {
    :personnel => Person { ..copy self, personnel: listing }
    :contractor => Person { ..copy self, contractor: listing }
  }
}

pub fn Person.is_listed_by(self, roster: Roster) -> Bool {
  @listing(roster) is some(listing) and listing.dropped_at is none
}

pub fn Person.is_active(self) -> Bool {
  claim result == (is_current(@personnel) or is_current(@contractor))

  @is_listed_by(:personnel) or @is_listed_by(:contractor)
}

// The groups that one list gives this person. They end when it drops them.
pub fn Person.groups_from(self, roster: Roster) -> List<Text> {
  spec stored = if roster == :personnel { @personnel } else { @contractor }
  claim result == if stored is some(found) and is_current(stored) { found.entry.groups } else { [] }

  listing = @listing(roster) else return []
  if listing.dropped_at is none { listing.entry.groups } else { [] }
}

// The list that speaks for this person. If neither lists them, it's the last that did, so that a
// profile doesn't go back to older values when it's deactivated.
fn Person.main_roster(self) -> Roster {
  personnel = @personnel else return :contractor
  contractor = @contractor else return :personnel
  left_personnel = personnel.dropped_at else return :personnel
  left_contractor = contractor.dropped_at else return :contractor
  if left_contractor > left_personnel { :contractor } else { :personnel }
}

pub fn Person.owner(self, field: Field) -> Source {
  match field {
    :name | :email | :title | :department => @main_roster().source()
    :agency => :contractor
    :phone => if @own.phone is none { @main_roster().source() } else { :own_edit }
    :preferred_name | :location => :own_edit
  }
}

// What the profile shows for a field, which is always what its owner supplied.
pub fn Person.value(self, field: Field) -> Text? {
  claim if result is some(text) { supplied(self, @owner(field), field) == text }

  match @owner(field) {
    :personnel => (try @personnel).entry.value(field)
    :contractor => {
      // Someone who has moved to personnel no longer has an agency.
      if @main_roster() == :personnel and not @is_listed_by(:contractor) { return none }
      (try @contractor).entry.value(field)
    }
    :own_edit => @own.value(field)
  }
}

// The list that owns this person's manager, and the personnel id that it gives for them.
pub fn Person.named_manager(self) -> (Roster, Text)? {
  // It's owned like the title, and is just what its owner supplied.
  claim if result is some((roster, id)) {
    roster.source() == @owner(:title) and listing_in(self, roster)?.entry.manager == id
  }

  // Its owner's word counts even if that's no manager.
  claim if current_entry(self, :personnel) is some(entry) {
    result == entry.manager.map(id => (Roster.personnel, id))
  } else if current_entry(self, :contractor) is some(entry) {
    result == entry.manager.map(id => (Roster.contractor, id))
  }

  roster = @main_roster()
  (roster, try @listing(roster)?.entry.manager)
}

fn Entry.value(self, field: Field) -> Text? {
  match field {
    :name => @name
    :email => @email
    :title => @title
    :department => @department
    :agency => @agency
    :phone => @phone
    :preferred_name | :location => none
  }
}

fn OwnEdits.value(self, field: Field) -> Text? {
  match field {
    :preferred_name => @preferred_name
    :phone => @phone
    :location => @location
    :name | :email | :title | :department | :agency => none
  }
}

// ## The rules, in terms of what's stored
// These call none of the code above, so that one slip can't change both.

spec fn is_current(listing: Listing?) -> Bool {
  listing is some(found) and found.dropped_at is none
}

pub spec fn listing_in(person: Person, roster: Roster) -> Listing? {
  if roster == :personnel { person.personnel } else { person.contractor }
}

pub spec fn other_list(roster: Roster) -> Roster {
  if roster == :personnel { :contractor } else { :personnel }
}

// What a list says of someone, unless it has dropped them or never had them.
pub spec fn current_entry(person: Person, roster: Roster) -> Entry? {
  listing = try listing_in(person, roster)
  if listing.dropped_at is none { listing.entry } else { none }
}

spec fn supplied(person: Person, source: Source, field: Field) -> Text? {
  if source == :own_edit {
    if field == :preferred_name { return person.own.preferred_name }
    if field == :location { return person.own.location }
    return if field == :phone { person.own.phone } else { none }
  }

  entry = (try if source == :personnel { person.personnel } else { person.contractor }).entry
  match field {
    :name => entry.name
    :email => entry.email
    :title => entry.title
    :department => entry.department
    :agency => entry.agency
    :phone => entry.phone
    else => none
  }
}

// Each source's fields show just what it supplied, even a blank, whatever the others say.
pub proof fn owners_are_never_overwritten(person: Person, field: Field) {
  spec shown = person.value(field)
  spec is_employment = field is :name | :email | :title | :department
  spec is_from_list = is_employment or (field == :phone and person.own.phone is none)

  claim if is_from_list and is_current(person.personnel) {
    shown == supplied(person, :personnel, field)
  }

  claim if is_from_list and is_current(person.contractor) and not is_current(person.personnel) {
    shown == supplied(person, :contractor, field)
  }

  claim if field == :agency and is_current(person.contractor) {
    shown == supplied(person, :contractor, field)
  }

  claim if field != :agency and not is_from_list { shown == supplied(person, :own_edit, field) }
}

// Nobody can give themselves another name, email, title, department or agency.
pub proof fn own_edits_stay_in_own_fields(person: Person, edits: OwnEdits, field: Field) {
  require field is :name | :email | :title | :department | :agency

  claim Person { ..person, own: edits }.value(field) == person.value(field)
}
