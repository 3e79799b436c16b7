fn listed(title: Text?, dropped_on: Int? = none) -> Listing {
  Listing {
    entry: Entry { id: "1", name: "Ann", email: "ann@x.test", title, agency: "Acme", phone: "100" },
    dropped_at: dropped_on.map(day => Moment.epoch() + 24h * day),
  }
}

test "personnel owns the title of someone on both lists, even if it's blank" {
  both = Person { personnel: listed("Engineer"), contractor: listed("Temp") }
  expect both.value(:title) == "Engineer" and both.owner(:title) == :personnel
  expect both.value(:agency) == "Acme" and both.owner(:agency) == :contractor
  expect Person { ..both, personnel: listed(none) }.value(:title) is none
}

test "the contractor list takes over when personnel drops someone" {
  person = Person { personnel: listed("Engineer", 1), contractor: listed("Temp") }
  expect person.is_active()
  expect person.value(:title) == "Temp" and person.owner(:title) == :contractor
}

test "personnel can't supply an agency, and a former contractor has none" {
  expect Person { personnel: listed("Engineer") }.value(:agency) is none
  expect Person { personnel: listed("Engineer"), contractor: listed("Temp", 1) }.value(:agency)
    is none
}

test "a leaver keeps the values of the last list that had them" {
  was_temp = Person { personnel: listed("Engineer", 1), contractor: listed("Temp", 2) }
  was_staff = Person { personnel: listed("Engineer", 2), contractor: listed("Temp", 1) }
  expect not was_temp.is_active() and was_temp.value(:title) == "Temp"
  expect not was_staff.is_active() and was_staff.value(:title) == "Engineer"
}

test "a list's phone is shown until the person sets their own" {
  var person = Person { personnel: listed("Engineer") }
  expect person.value(:phone) == "100" and person.owner(:phone) == :personnel
  person.own.phone = "200"
  expect person.value(:phone) == "200" and person.owner(:phone) == :own_edit
}
