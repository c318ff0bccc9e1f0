// These tests run the real server beside an empty database, on a simulated network and clock.
import keys { FakeKeys }
import server/db { Schema }
import server/scenarios { anonymous }
import server/test_db
import ./clients { admin, admin_token, named, new_account }

with scenarios

// The test database accepts any client, so its password is empty.
with Keys, KeyChecks =
  FakeKeys.with_keys([("DATABASE_URL", "".bytes), ("ADMIN_TOKEN", admin_token.bytes)])

fn with_server(scene: fn()) { test_db.run(main, database.Migrations.steps, scene) }

// ## Companies and people

test "only an analyst adds a company" {
  with_server(() => {
    added = new_account("analyst").post("/companies", named("Acme"))
    expect added.status() == 201 and added.text_at("name") == "Acme"
    expect new_account("reviewer").post("/companies", named("Acme")).status() == 403
    expect admin().post("/companies", named("Acme")).status() == 403
    expect anonymous().post("/companies", named("Acme")).status() == 401
  })
}

test "a name can't be blank, too long or unstorable" {
  with_server(() => {
    ann = new_account("analyst")
    for name in ["", " \u{a0}", "x".repeat(201), "a\u{0}b"] {
      expect ann.post("/companies", named(name)).status() == 400
    }

    expect ann.post("/companies", named("é".repeat(200))).status() == 201
  })
}

test "companies and people can be found, renamed and deleted" {
  with_server(() => {
    (ann, rex) = (new_account("analyst"), new_account("reviewer"))
    for list in ["/companies", "/people"] {
      ids = ["Ash", "Birch", "100% Ash"].map(name => ann.post(list, named(name)).int_at("id"))
      expect rex.get("{list}?name=ash").int_at("items.size") == 2
      expect rex.get("{list}?name=%25").int_at("items.size") == 1

      next = rex.get("{list}?limit=2").text_at("next")
      expect rex.get("{list}?after={next}").text_at("items.0.name") == "100% Ash"

      path = "{list}/{ids[1]}"
      expect ann.patch(path, named("Beech")).status() == 200
      expect rex.get(path).text_at("name") == "Beech"
      expect ann.delete(path).status() == 204
      expect ann.get(path).status() == 404 and ann.delete(path).status() == 404
      expect ann.patch(path, named("Elm")).status() == 404
      expect rex.get(list).int_at("items.size") == 2
    }
  })
}

// ## Accounts

test "only an admin hands out tokens, and a new token ends the last one" {
  with_server(() => {
    ann = new_account("analyst")
    expect ann.post("/accounts", `{"name":"Eve","role":"reviewer"}`).status() == 403
    expect ann.post("/accounts/2/token", "").status() == 403
    expect admin().post("/accounts/2/token", "").status() == 201
    expect ann.post("/companies", named("Acme")).status() == 401
  })
}
