// What the database itself refuses.
import error
import sql
import server/db
import server/test_db
import /src/access
import /src/main { with_server }
import /src/model { Row }
import ./helpers/calls { upload }
import ./helpers/cast { ann, ann_as_contractor, bo, cy }
import ./helpers/stored { stored_rows }

with main

test "the database refuses a shared id, and a change under the other list's upload" {
  with_server(() => {
    _ = upload("personnel", [ann, bo])
    _ = upload("contractor", [cy])
    with db.Pool = db.new_pool(), db.Db = test_db.of_scene() {
      listings = access.listings_of(:personnel)
      expect db.execute("update {listings} set source_id = 'p1'") fails error.Error {
        cause: :duplicate(_),
        ..,
      }

      expect db.execute("update {listings} set closed_in = 2") fails error.Error {
        cause: :foreign_key(_),
        ..,
      }
    }
  })
}

fn expect_refused(statement: sql.Statement) {
  expect db.execute(statement) fails error.Error {
    cause: :constraint("only_under_latest_upload"),
    ..,
  }
}

test "the database refuses to rewrite a list's history" {
  with_server(() => {
    // Uploads 2 and 3 each open a listing and a hold, and the second closes the first's.
    _ = upload("contractor", [ann_as_contractor])
    _ = upload("personnel", [Row { ..ann, name: "Al" }, bo])
    _ = upload("personnel", [Row { ..ann, name: "Ali" }, Row { ..bo, title: "Cook" }])
    _ = upload("personnel", [Row { ..ann, name: "Ali" }, Row { ..bo, title: "Cook" }, cy])
    before = stored_rows()

    (listings, holds) = (access.listings_of(:personnel), access.holds_of(:personnel))
    with db.Pool = db.new_pool(), db.Db = test_db.of_scene() {
      expect_refused("delete from {listings} where opened_in = 2")
      expect_refused("delete from {holds} where opened_in = 2")
      expect_refused("update {listings} set closed_in = 4 where closed_in = 3")
      expect_refused("update {holds} set closed_in = 4 where closed_in = 3")
      expect_refused("update {listings} set closed_in = 3 where closed_in is null")
      expect_refused("update {holds} set closed_in = 3 where closed_in is null")
      expect_refused("""
        insert into {listings} (person_id, source, source_id, name, email, groups, opened_in)
        values (1, 'personnel', 'p9', 'Di', 'di@example.com', '\{}', 3)
        """)
      expect_refused("""
        insert into {holds} (source, source_id, name, email, groups, doubt, candidates, opened_in)
        values ('personnel', 'p9', 'Di', 'di@example.com', '\{}', 'email_taken', '\{}', 3)
        """)
    }

    expect stored_rows() == before
  })
}

test "the database refuses a reversal that leaves out any of its four steps" {
  skipped = each(0..4)
  with_server(() => {
    // Upload 3 closes a listing and a hold, and opens those of other rows.
    _ = upload("contractor", [ann_as_contractor])
    _ = upload("personnel", [Row { ..ann, name: "Al" }, bo])
    _ = upload("personnel", [Row { ..ann, id: "p9", name: "Al" }, cy])
    before = stored_rows()

    (listings, holds) = (access.listings_of(:personnel), access.holds_of(:personnel))
    with db.Pool = db.new_pool(), db.Db = test_db.of_scene() {
      expect db.transaction(tx => {
        tx.execute(
          "delete from {listings} where opened_in = 3 and (person_id = 2 or {skipped != 0})"
        )
        if skipped != 1 {
          tx.execute("update {listings} set closed_in = null where closed_in = 3")
        }

        if skipped != 2 { tx.execute("delete from {holds} where opened_in = 3") }
        if skipped != 3 {
          tx.execute("update {holds} set closed_in = null where closed_in = 3")
        }

        tx.execute("update {access.uploads_of(:personnel)} set reversed_at = now() where id = 3")
      }) fails error.Error { cause: :constraint("reversal_is_complete"), .. }
    }

    expect stored_rows() == before
  })
}
