fn entries_of(rows: Str) -> List<Entry> {
  json.decode<Snapshot>(`{"rows":[` + rows + "]}").entries()
}

test "spaces, the case of an email or a group, and the order of groups make no difference" {
  messy = `{"id":" 7 ","name":" Ann ","email":" Ann@X.test ","title":" ","groups":["b","A ","a"]}`
  expect entries_of(messy)
    == [Entry { id: "7", name: "Ann", email: "ann@x.test", groups: ["a", "b"] }]
}

test "two rows can't share an id or an email, however it's spelled" {
  ann = `{"id":"1","name":"Ann","email":"ann@x.test"},`
  expect entries_of(ann + `{"id":"1 ","name":"Bo","email":"bo@x.test"}`) fails error.Error {
    code: "repeated_id",
    ..,
  }

  expect entries_of(ann + `{"id":"2","name":"Bo","email":"ANN@x.test"}`) fails error.Error {
    code: "repeated_email",
    ..,
  }
}

test "a row needs an id, a name and an email" {
  expect entries_of(`{"id":" ","name":"Ann","email":"ann@x.test"}`) fails json.Error {
    path: "rows[0].id",
    ..,
  }

  expect entries_of(`{"id":"1","name":"","email":"ann@x.test"}`) fails json.Error {
    path: "rows[0].name",
    ..,
  }

  expect entries_of(`{"id":"1","name":"Ann","email":"ann"}`) fails json.Error {
    path: "rows[0].email",
    ..,
  }
}

test "a manager is tidied like a title, and keeps its case" {
  row = `{"id":"1","name":"Ann","email":"ann@x.test","manager":`
  expect entries_of(row + `" P1\u00a0"}`)[0].manager == "P1"
  expect entries_of(row + each(`" "}`, `""}`, "null}"))[0].manager is none
}

test "a snapshot with no rows has to say so" {
  expect entries_of("").is_empty()
  expect json.decode<Snapshot>(`{}`) fails json.Error { .. }
}

test "a snapshot can't have over a million memberships" {
  row = SentRow { id: "1", name: "Ann", email: "ann@x.test", groups: List.filled(100, "g") }
  expect Snapshot { rows: List.filled(10_001, row) }.entries() fails error.Error {
    code: "too_many_groups",
    ..,
  }
}

test "a blank group is one of a row's 100, but isn't one of the million memberships" {
  blanks = `{"id":"1","name":"Ann","email":"ann@x.test","groups":[""` + `,""`.repeat(99)
  expect entries_of(blanks + "]}")[0].groups.is_empty()
  expect entries_of(blanks + `,""]}`) fails json.Error { path: "rows[0].groups", .. }

  rows = List.filled_by(10_001, n => SentRow {
    id: "{n}",
    name: "Ann",
    email: "{n}@x.test",
    groups: List.filled(100, " "),
  })

  expect Snapshot { rows }.entries().size == 10_001
}

// ## Letters outside ASCII

test tidy_email {
  "ÉLODIE@Exämple.test"    => "élodie@exämple.test"
  "e\u{301}lodie@x.test"   => "élodie@x.test"
  "\u{a0}ЯНА@x.test\u{a0}" => "яна@x.test"
  "Weiß@Straße.test"       => "weiß@straße.test"
  "ΝΙΚΟΣ@x.test"           => "νικος@x.test"
  "ΝΙΚΟΣ.ΠΑΠΑΣ@x.test"     => "νικος.παπας@x.test"
}

test tidy_group {
  "İ\u{323}Ż"     => "ịż"
  "Außendienst"   => "außendienst"
  "Πωλήσεις"      => "πωλήσεις"
  "E\u{301}QUIPE" => "équipe"
  "\u{3000}営業"  => "営業"
}

test "an email that's made of words is the same in capitals as in lower case" {
  words = [("ΝΙΚΟΣ", "νικος"), ("ΣΑΣΑ", "σασα"), ("ЯНА", "яна"), ("ZOË", "zoë"), ("WEIẞ", "weiß")]
  (first, second, gap) = (each(words), each(words), each(".", "-", "_", "+", "2"))
  typed = "{first.1}{gap}{second.1}@x.test"
  expect tidy_email("{first.0}{gap}{second.0}@X.TEST") == typed and tidy_email(typed) == typed
}

test "every capital becomes its one small letter, whether or not its accents are typed apart" {
  for code in 0..0x20000 {
    capital = Char.of(u32(code)) else continue
    if not unicode.is_upper(capital) { continue }
    small = unicode.nfc("{unicode.lower_char(capital)}")
    for typed in ["{capital}", unicode.nfd("{capital}"), unicode.lower("{capital}")] {
      expect tidy_group(typed) == small and tidy_email("{typed}@x.test") == "{small}@x.test"
    }
  }
}

test "an id and a name keep their letters as they were sent" {
  expect entries_of(`{"id":"É\u00a0","name":"\u3000Zoë Weiß","email":"z@x.test"}`)
    == [Entry { id: "É", name: "Zoë Weiß", email: "z@x.test" }]
}

test "emails that differ in a letter are two addresses, and those that differ in case are one" {
  first = `{"id":"é","name":"Zoë","email":"zoë.weiß@x.test"},`
  other = each("zoë.weiss@x.test", "zoe.weiß@x.test")
  expect entries_of(first + `{"id":"É","name":"Zoë","email":"` + other + `"}`).size == 2

  same = each("ZOË.WEIẞ@x.test", "zoe\u{308}.weiß@x.test")
  expect entries_of(first + `{"id":"É","name":"Zoë","email":"` + same + `"}`) fails error.Error {
    code: "repeated_email",
    ..,
  }
}

test "a value's limit counts characters, and not bytes" {
  row = `{"id":"1","email":"a@x.test","name":"` + "𠮷".repeat(200)
  expect entries_of(row + `"}`).size == 1
  expect entries_of(row + `𠮷"}`) fails json.Error { path: "rows[0].name", .. }
}
