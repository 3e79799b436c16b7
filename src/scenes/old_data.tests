// The server starts on rows that an older build saved.
import sql
import /src/main { with_rows_from }
import /src/model { Row }
import ./helpers/calls { admin, approve, counted, ids_at, manager, pending, shown, upload }
import ./helpers/cast { ann, bo, cy, ipek }

with main

// İpek is listed, a contractor's row is held as maybe her, and a reversal has removed İlk.
const saved_with_stray_dots: Sql = """
  insert into upload (source, created, updated, deactivated, reactivated)
    values ('personnel', 1, 0, 0, 0), ('contractor', 0, 0, 0, 0);
  insert into person (first_source, first_source_id, first_email, removal_order)
    values ('personnel', 'p1', 'i\u{307}pek@example.com', null), ('personnel', 'p2', 'i\u{307}lk@example.com', 1);
  insert into listing (person_id, source, source_id, name, email, groups, opened_in)
    values (1, 'personnel', 'p1', 'İpek', 'i\u{307}pek@example.com', array['i\u{307}k'], 1);
  insert into hold (source, source_id, name, email, groups, doubt, candidates, opened_in)
    values ('contractor', 'c1', 'Al', 'i\u{307}pek@example.com', array['i\u{307}k'], 'name_differs', array[1], 2)
  """

test "a stray dot that was saved is mended by the next upload, which makes nobody new" {
  with_rows_from(:current, [saved_with_stray_dots], () => {
    expect counted(upload("contractor", [Row { ..ipek, id: "c1", name: "Al" }])) == "held 1"
    expect admin().get("/holds").text_at("items.0.row.email") == "ipek@example.com"

    _ = upload("personnel", [ipek, Row { id: "p2", name: "İlk", email: "İLK@example.com" }])
    expect ids_at("/people?email=ipek@example.com&group=ik") == [1] and ids_at("/people") == [1, 2]
  })
}

test "someone who was removed before the order of removals was kept still comes back" {
  removed: Sql = "insert into person (first_source, first_source_id, first_email) values ('personnel', 'p1', 'ann@example.com')"
  with_rows_from(:before_removal_order, [removed], () => {
    _ = upload("personnel", [bo, ann])
    expect shown(1, "name") == "Ann from personnel"
  })
}

test "an upload from before reports were kept has none" {
  with_rows_from(:before_reports, [saved_with_stray_dots], () => {
    found = admin().get("/sources/personnel/uploads/1")
    expect found.int_at("counts.created") == 1 and found.json_at("report") == "null"
  })
}

test "people and holds from before managers have none, until their list sends one" {
  with_rows_from(:before_reports, [saved_with_stray_dots], () => {
    expect manager(1) is none and not admin().get("/holds").body.contains("manager")
    _ = upload("personnel", [Row { ..ipek, manager: "p3" }, cy])
    expect manager(1) == "3 from personnel, Cy from personnel"
  })
}

test "a snapshot that was pending before managers can still be approved" {
  waiting: Sql = `insert into pending values ('personnel', '{"rows":[{"id":"p1","name":"Ann","email":"ann@example.com"}]}')`
  with_rows_from(:before_managers, [waiting], () => {
    expect counted(approve(pending().text_at("seal"))) == "created 1" and manager(1) is none
  })
}
