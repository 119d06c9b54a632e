// What the tests in scenes/ run on: the real server beside a database of its own, on a simulated
// network and clock. The clock starts on 2027-03-01. A file gets all of that by `with main`.
import keys { FakeKeys }
import sql { Sql }
import server/scenarios
import server/test_db

with scenarios

pub const admin_token: Str = "the admin's token for tests"

// The test database accepts any client, so its password is empty.
with Keys, KeyChecks =
  FakeKeys.with_keys([("DATABASE_URL", "".bytes), ("ADMIN_TOKEN", admin_token.bytes)])

// The database has had the first `migrations`, and then the statements in `history`. The server
// runs the other migrations as it starts.
pub fn with_database(
  migrations: Int = database.Migrations.steps.size,
  history: [Sql] = [],
  autostart: Bool = true,
  scene: fn(),
) {
  test_db.run(main, database.Migrations.steps[..migrations], autostart, inserts: history, scene)
}

pub fn with_server(scene: fn()) { with_database(scene) }
