// Starts the real server beside a database, on a simulated network and clock. The tests that call
// it are in scenes/, by subject, and what they share is in scenes/helpers/.
import keys { FakeKeys }
import sql
import server/db { Schema }
import server/scenarios
import server/test_db

with scenarios

pub const admin_token: Str = "the admin's token for tests"

// The test database accepts any client, so its password is empty.
with Keys, KeyChecks =
  FakeKeys.with_keys([("DATABASE_URL", "".bytes), ("ADMIN_TOKEN", admin_token.bytes)])

pub fn with_server(scene: fn()) { with_rows_from(:current, [], scene) }

// The builds whose databases the scenes start from, and how many migrations each had.
pub table Build        | migrations: Size {
  before_removal_order | 9
  before_reports       | 20
  before_managers      | 23
  current              | database.Migrations.steps.size
}

// Starts the server on a database in which that build has saved some rows.
pub fn with_rows_from(build: Build, inserts: [Sql], scene: fn()) {
  test_db.run(main, database.Migrations.steps[..build.migrations], inserts: inserts, scene)
}
