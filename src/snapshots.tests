fn entries_of(rows: Str) -> List<Entry> {
  json.decode<Snapshot>(`{"rows":[` + rows + "]}").entries()
}

test "spaces, the case of an email or a group, and the order of groups make no difference" {
  messy = `{"id":" 7 ","name":" Ann ","email":" Ann@X.test ","title":" ","groups":["b","A ","a"]}`
  expect entries_of(messy)
    == [Entry { id: "7", name: "Ann", email: "ann@x.test", groups: ["a", "b"] }]
}

test "two rows can't share an id or an email, however it's spelled" {
  ann = `{"id":"1","name":"Ann","email":"ann@x.test"},`
  expect entries_of(ann + `{"id":"1 ","name":"Bo","email":"bo@x.test"}`) fails error.Error {
    code: "repeated_id",
    ..,
  }

  expect entries_of(ann + `{"id":"2","name":"Bo","email":"ANN@x.test"}`) fails error.Error {
    code: "repeated_email",
    ..,
  }
}

test "a row needs an id, a name and an email" {
  expect entries_of(`{"id":" ","name":"Ann","email":"ann@x.test"}`) fails json.Error {
    path: "rows[0].id",
    ..,
  }

  expect entries_of(`{"id":"1","name":"","email":"ann@x.test"}`) fails json.Error {
    path: "rows[0].name",
    ..,
  }

  expect entries_of(`{"id":"1","name":"Ann","email":"ann"}`) fails json.Error {
    path: "rows[0].email",
    ..,
  }
}

test "a snapshot with no rows has to say so" {
  expect entries_of("").is_empty()
  expect json.decode<Snapshot>(`{}`) fails json.Error { .. }
}

test "a snapshot can't have over a million memberships" {
  row = SentRow { id: "1", name: "Ann", email: "ann@x.test", groups: List.filled(100, "g") }
  expect Snapshot { rows: List.filled(10_001, row) }.entries() fails error.Error {
    code: "too_many_groups",
    ..,
  }
}
