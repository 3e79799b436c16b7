// These tests run the real server beside an empty database, on a simulated network and clock.
import keys { FakeKeys }
import server/db { Schema }
import server/scenarios { TestClient, anonymous, as_user }
import server/test_db

with scenarios

const admin_token: Str = "the admin's token for tests"

// The test database accepts any client, so its password is empty.
with Keys, KeyChecks =
  FakeKeys.with_keys([("DATABASE_URL", "".bytes), ("ADMIN_TOKEN", admin_token.bytes)])

fn with_server(scene: fn()) { test_db.run(main, database.Migrations.steps, scene) }

fn with_token(name: Str, token: Str) -> TestClient {
  as_user(name).with_header("authorization", "Bearer {token}")
}

fn admin() -> TestClient { with_token("admin", admin_token) }

fn importer(source: Str) -> TestClient {
  with_token(source, admin().post("/sources/{source}/token", "").text_at("token"))
}

test "only the admin hands out tokens, and a new token ends the last one" {
  with_server(() => {
    first = importer("personnel")
    expect anonymous().post("/sources/personnel/token", "").status() == 401
    expect first.post("/sources/personnel/token", "").status() == 403
    expect admin().post("/sources/payroll/token", "").status() == 404
    _ = importer("personnel")
    expect first.post("/sources/personnel/token", "").status() == 401
  })
}
