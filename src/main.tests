// How the server starts. The tests of its routes are in scenes/.
import server/db { Schema }
import server/scenarios { anonymous, run_command }
import server/test_db

with scenarios

test "it refuses to start without an admin's token of 16 bytes" {
  with Keys, KeyChecks = secrets(each(none, some("0123456789abcde"))) {
    test_db.run(main, database.Migrations.steps, autostart: false, () => {
      ended = run_command("")
      expect ended.exit_code == 2 and ended.stderr.contains("ADMIN_TOKEN")
    })
  }
}

test "it starts with a token of 16 bytes, and tells a stranger that it's up"
    with Keys, KeyChecks = secrets("0123456789abcdef") {
  with_server(() => { expect anonymous().get("/healthz").status() == 200 })
}
