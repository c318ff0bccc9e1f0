// These tests run the real server beside an empty database, on a simulated network and clock.
import keys { FakeKeys }
import server/db { Schema }
import server/scenarios { anonymous }
import server/test_db
import ./clients { add_class, add_company, admin, admin_token, named, new_account }

with scenarios

// The test database accepts any client, so its password is empty.
with Keys, KeyChecks =
  FakeKeys.with_keys([("DATABASE_URL", "".bytes), ("ADMIN_TOKEN", admin_token.bytes)])

fn with_server(scene: fn()) { test_db.run(main, database.Migrations.steps, scene) }

// ## Companies and people

test "only an analyst adds a company" {
  with_server(() => {
    added = new_account("analyst").post("/companies", named("Acme"))
    expect added.status() == 201 and added.text_at("name") == "Acme"
    expect new_account("reviewer").post("/companies", named("Acme")).status() == 403
    expect admin().post("/companies", named("Acme")).status() == 403
    expect anonymous().post("/companies", named("Acme")).status() == 401
  })
}

test "a name can't be blank, too long or unstorable" {
  with_server(() => {
    ann = new_account("analyst")
    for name in ["", " \u{a0}", "x".repeat(201), "a\u{0}b"] {
      expect ann.post("/companies", named(name)).status() == 400
    }

    expect ann.post("/companies", named("é".repeat(200))).status() == 201
  })
}

test "companies and people can be found, renamed and deleted" {
  with_server(() => {
    (ann, rex) = (new_account("analyst"), new_account("reviewer"))
    for list in ["/companies", "/people"] {
      ids = ["Ash", "Birch", "100% Ash"].map(name => ann.post(list, named(name)).int_at("id"))
      expect rex.get("{list}?name=ash").int_at("items.size") == 2
      expect rex.get("{list}?name=%25").int_at("items.size") == 1

      next = rex.get("{list}?limit=2").text_at("next")
      expect rex.get("{list}?after={next}").text_at("items.0.name") == "100% Ash"

      path = "{list}/{ids[1]}"
      expect ann.patch(path, named("Beech")).status() == 200
      expect rex.get(path).text_at("name") == "Beech"
      expect ann.delete(path).status() == 204
      expect ann.get(path).status() == 404 and ann.delete(path).status() == 404
      expect ann.patch(path, named("Elm")).status() == 404
      expect rex.get(list).int_at("items.size") == 2
    }
  })
}

// ## Share classes

test "a share carries one vote and one unit of capital unless its class says otherwise" {
  with_server(() => {
    ann = new_account("analyst")
    classes = "/companies/{add_company(ann, "Acme")}/share-classes"
    added = ann.post(classes, `{"name":"A","issued":100}`)
    expect added.int_at("votes_per_share") == 1 and added.int_at("capital_per_share") == 1

    path = "/share-classes/{added.int_at("id")}"
    expect ann.patch(path, `{"votes_per_share":10}`).int_at("issued") == 100
    expect ann.patch(path, `{"issued":200}`).int_at("votes_per_share") == 10
    expect ann.patch(path, `{}`).body == ann.get(path).body
    expect ann.get(classes).int_at("items.0.issued") == 200
  })
}

test "a share class needs a company, a name of its own and numbers in range" {
  with_server(() => {
    ann = new_account("analyst")
    acme = add_company(ann, "Acme")
    classes = "/companies/{acme}/share-classes"
    path = "/share-classes/{add_class(ann, acme, 100, name: "A")}"
    for body in [
      `{"name":"B","issued":0}`,
      `{"name":"B","issued":1.5}`,
      `{"name":"B","issued":1000000000000001}`,
      `{"name":"B","issued":1,"votes_per_share":-1}`,
      `{"name":"B","issued":1,"capital_per_share":1000001}`,
      `{"name":"B","issued":1,"company_id":1}`,
    ] {
      expect ann.post(classes, body).status() == 400 and ann.patch(path, body).status() == 400
    }

    expect ann.post(classes, `{"name":"A","issued":1}`).status() == 409
    expect ann.post("/companies/99/share-classes", `{"name":"A","issued":1}`).status() == 404
    expect ann.get("/companies/99/share-classes").status() == 404
  })
}

test "a company can't be deleted before its share classes" {
  with_server(() => {
    ann = new_account("analyst")
    acme = add_company(ann, "Acme")
    class = add_class(ann, acme, 100)
    expect ann.delete("/companies/{acme}").status() == 409
    expect ann.delete("/share-classes/{class}").status() == 204
    expect ann.delete("/companies/{acme}").status() == 204
  })
}

// ## Accounts

test "only an admin hands out tokens, and a new token ends the last one" {
  with_server(() => {
    ann = new_account("analyst")
    expect ann.post("/accounts", `{"name":"Eve","role":"reviewer"}`).status() == 403
    expect ann.post("/accounts/2/token", "").status() == 403
    expect admin().post("/accounts/2/token", "").status() == 201
    expect ann.post("/companies", named("Acme")).status() == 401
  })
}
