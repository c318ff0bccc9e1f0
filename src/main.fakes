// Starts the real server for a test, beside a database and on a simulated network and clock. Such a
// test is called a scene, and scenes/ has a file of them for each subject. A file gets the
// providers below by saying `with main`.
import keys { FakeKeys }
import sql
import server/db { Schema }
import server/scenarios
import server/test_db

pub const admin_token: Str = "the admin's token for tests"

with scenarios
with Keys, KeyChecks = secrets(admin_token)

// The test database accepts any client, so its password is empty.
pub fn secrets(token: Str?) -> FakeKeys {
  text = token else return FakeKeys.with_keys([("DATABASE_URL", "".bytes)])
  FakeKeys.with_keys([("DATABASE_URL", "".bytes), ("ADMIN_TOKEN", text.bytes)])
}

// Runs a scene on an empty database.
pub fn with_server(scene: fn()) { test_db.run(main, database.Migrations.steps, scene) }

// Runs a scene on a database that an older version left, with only the first migrations and with
// the rows of `inserts`. The server runs the other migrations as it starts.
pub fn with_upgraded_server(step_count: Size, inserts: [Sql], scene: fn()) {
  test_db.run(main, database.Migrations.steps[..step_count], inserts: inserts, scene)
}
