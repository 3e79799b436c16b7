// Which values a snapshot may have, and how their spelling is tidied.
import json
import server/scenarios { TestClient }
import /src/main { with_server }
import /src/model { Row }
import ./helpers/calls {
  admin, approve, counted, expect_braked, groups, ids_at, pending, person, preview, profile, send,
  set_limit, shown, upload,
}
import ./helpers/cast { ann, bo, cy, ipek }
import ./helpers/stored { stored_rows }

with main

// ## Refusals

test "a snapshot with a bad row is refused whole, and the reply names the row" {
  with_server(() => {
    for bad in [Row { ..bo, email: ann.email }, Row { ..bo, email: "bo" }] {
      reply = send(admin(), "personnel", [ann, bad])
      expect reply.status() == 400 and reply.text_at("field") == "rows[1].email"
    }

    for (field, bad) in [
      ("name", Row { ..bo, name: "B\0o" }),
      ("title", Row { ..bo, title: "B\0o" }),
    ] {
      reply = send(admin(), "personnel", [ann, bad])
      expect reply.status() == 400 and reply.text_at("field") == "rows[1].{field}"
    }

    expect stored_rows().is_empty()
  })
}

test "a value with any control character is either saved, or refused by its row and field" {
  field =
    each("id", "name", "email", "title", "department", "agency", "phone", "manager", "groups[0]")
  with_server(() => {
    for code in 0..32 {
      odd = "a{Char(u8(code))}b@example.com"
      var row = json.object()
      for name in ["id", "name", "email"] {
        if name != field { row = row.put(name, "a@example.com") }
      }

      row = if field == "groups[0]" { row.put("groups", [odd]) } else { row.put(field, odd) }
      reply = admin().post("/sources/personnel/uploads", `{"rows":[` + row.finish() + "]}")
      if reply.status() != 200 {
        expect reply.status() == 400 and reply.text_at("field") == "rows[0].{field}"
      }
    }
  })
}

test "a manager that isn't text, or is too long, is refused by its row" {
  with_server(() => {
    row = `{"rows":[{"id":"p1","name":"Ann","email":"ann@example.com","manager":`
    for bad in ["7", json.quote("x".repeat(201))] {
      reply = admin().post("/sources/personnel/uploads", row + bad + "}]}")
      expect reply.status() == 400 and reply.text_at("field") == "rows[0].manager"
    }

    expect counted(upload("personnel", [Row { ..ann, manager: "x".repeat(200) }])) == "created 1"
  })
}

test "a null among a row's groups is refused by its place" {
  with_server(() => {
    body = `{"rows":[{"id":"p1","name":"Ann","email":"ann@example.com","groups":["ops",null]}]}`
    reply = admin().post("/sources/personnel/uploads", body)
    expect reply.status() == 400 and reply.text_at("field") == "rows[0].groups[1]"
  })
}

test "an email may have 254 bytes, without the spaces around it" {
  with_server(() => {
    stem = "{"a".repeat(64)}@{"b".repeat(63)}.{"c".repeat(63)}.{"d".repeat(57)}"
    expect "{stem}.com".size == 254
    expect counted(upload("personnel", [Row { ..ann, email: " {stem}.com " }])) == "created 1"
    too_long = send(admin(), "personnel", [Row { ..ann, email: " {stem}d.com " }])
    expect too_long.status() == 400 and too_long.text_at("field") == "rows[0].email"
  })
}

test "a preview refuses what an upload would" {
  with_server(() => {
    for bad in [Row { ..bo, name: " " }, Row { ..bo, id: ann.id }, Row { ..bo, email: ann.email }] {
      (seen, sent) = (preview("personnel", [ann, bad]), send(admin(), "personnel", [ann, bad]))
      expect seen.status() == 400 and seen.text_at("field") == sent.text_at("field")
    }

    expect admin().post("/sources/personnel/previews", "\{}").status() == 400
  })
}

// ## Spaces and blanks

test "a blank group, null groups and a space after the longest value don't refuse a snapshot" {
  with_server(() => {
    (path, longest) = ("/sources/personnel/uploads", "x".repeat(200))
    rows = [
      `{"id":"p1","name":"Ann","email":"ann@example.com","groups":[""]}`,
      `{"id":"p2","name":"Bo","email":"bo@example.com","groups":null}`,
      json.encode(Row { ..cy, title: "{longest} ", groups: ["ops", " "] }),
    ]
    reply = admin().post(path, `{"rows":[` + rows.join(",") + "]}")
    expect reply.status() == 200 and counted(reply) == "created 3"
    expect groups() == `[{"name":"ops","members":1}]`
    expect ids_at("/people?group=ops") == [3] and shown(3, "title") == "{longest} from personnel"

    tidy = [ann, bo, Row { ..cy, title: longest, groups: ["ops"] }]
    expect upload("personnel", tidy).json_at("upload_id") == "null"
    too_long = send(admin(), "personnel", [ann, Row { ..cy, title: "{longest}x" }])
    expect too_long.status() == 400 and too_long.text_at("field") == "rows[1].title"

    edited = person(1).patch("/me", json.object().text("location", " {longest}").finish())
    expect edited.status() == 200 and shown(1, "location") == "{longest} from self"

    // Null isn't an empty list of rows, which would drop everyone.
    expect admin().post(path, `{"rows":null}`).status() == 400
  })
}

// The statuses and bodies of the replies to a preview of one row, and to an own edit.
fn replies_to(me: TestClient, field: Str, value: Str) -> List<(Int, Text)> {
  var row = Map.of_pairs([("id", `"c1"`), ("name", `"Al"`), ("email", `"al@example.com"`)])
  row[field] = value
  fields = row.map((name, text) => "{json.quote(name)}:{text}").join(",")
  [
    admin().post("/sources/contractor/previews", `{"rows":[{` + fields + "}]}"),
    me.patch("/me", "\{{json.quote(field)}:{value}}"),
  ].map(reply => (reply.status(), copy reply.body))
}

test "spaces and blanks never change the answer to any value, whatever its length" {
  with_server(() => {
    _ = upload("personnel", [ann])
    me = person(1)
    row_fields = ["id", "name", "email", "title", "department", "agency", "phone", "manager"]
    for space in [" ", "\t\u{a0}\u{3000}", " ".repeat(300)] {
      for size in [0, 1, 200, 201] {
        (plain, spaced) = ("é".repeat(size), space + "é".repeat(size) + space)
        for field in row_fields[..] + ["preferred_name", "location"] {
          (value, padded) = if field == "email" {
            ("a@example.com", "{space}a@example.com{space}")
          } else {
            (plain, spaced)
          }

          expect replies_to(me, field, json.quote(padded))
            == replies_to(me, field, json.quote(value))
        }

        kept: List<Text> = if size == 0 { [] } else { [plain] }
        expect replies_to(me, "groups", json.encode([spaced, space, ""]))
          == replies_to(me, "groups", json.encode(kept))
      }
    }

    // A blank is the same as null, wherever a value may be left out.
    for field in row_fields[3..] + ["preferred_name", "location"] {
      expect replies_to(me, field, `" "`) == replies_to(me, field, "null")
    }

    expect replies_to(me, "groups", "null") == replies_to(me, "groups", "[]")
  })
}

test "a snapshot with blanks can be left pending, and approved" {
  with_server(() => {
    _ = upload("personnel", [ann])
    set_limit("personnel", 0)
    title = json.quote(" " + "x".repeat(200))
    body =
      `{"rows":[{"id":"p2","name":"Bo","email":"bo@example.com","groups":` + each("null", `[" "]`)
    expect_braked(
      admin().post("/sources/personnel/uploads", body + `,"title":` + title + "}]}"),
      1,
      0,
    )
    expect counted(approve(pending().text_at("seal"))) == "created 1, deactivated 1"
    expect profile(2).json_at("groups") == "[]"
  })
}

// ## Spelling

test "letters outside ASCII are saved, matched and searched for in either case" {
  with_server(() => {
    zoe = Row { id: "É1", name: "Zoë Weiß", email: "ZOË@Straße.test", groups: ["Außendienst"] }
    _ = upload("personnel", [zoe])
    expect shown(1, "name") == "Zoë Weiß from personnel"
    expect shown(1, "email") == "zoë@straße.test from personnel"
    expect profile(1).text_at("groups.0.name") == "außendienst"
    expect ids_at("/people?email={"Zoë@STRAẞE.test".percent_encode()}") == [1]
    expect ids_at("/people?group={"AUẞENDIENST".percent_encode()}") == [1]

    respelled = Row { ..zoe, email: "zoe\u{308}@straße.test", groups: ["AUẞENDIENST"] }
    expect upload("personnel", [respelled]).json_at("upload_id") == "null"
    expect upload("contractor", [Row { ..respelled, name: "ZOË WEISS" }]).int_at("counts.updated")
      == 1
  })
}

test "İ is a plain i in an email or a group, and in a search for one" {
  with_server(() => {
    _ = upload("personnel", [ipek])
    expect shown(1, "name") == "İpek from personnel"
    expect shown(1, "email") == "ipek@example.com from personnel"
    expect profile(1).text_at("groups.0.name") == "ik"
    expect counted(upload("contractor", [
      Row { id: "c1", name: "İpek", email: "ipek@example.com" },
    ])) == "updated 1"
    expect ids_at("/people?email={ipek.email.percent_encode()}") == [1]
    expect ids_at("/people?group={"İK".percent_encode()}") == [1]
  })
}

test "values that mean something in a SQL array are saved as they were sent" {
  with_server(() => {
    odd = each("null", "NULL", `a,b`, `{a}`, `"a"`, `a\`, "a'b", "a\nb", "𠮷".repeat(200))
    rows = [Row { ..ann, id: odd, title: odd, manager: odd, groups: [copy odd] }]
    _ = upload("personnel", rows)
    expect shown(1, "title") == "{odd} from personnel"
    expect profile(1).text_at("groups.0.name") == odd.lower_ascii()
    expect ids_at("/people?group={odd.percent_encode()}") == [1]
    expect upload("personnel", rows).json_at("upload_id") == "null"

    // The same goes for a row that's held, and then leaves the list.
    held = [Row { ..rows[0], name: "Al" }]
    expect upload("contractor", held).int_at("counts.held") == 1
    expect upload("contractor", held).json_at("upload_id") == "null"
    _ = upload("contractor", [])
    expect ids_at("/holds").is_empty()
  })
}
