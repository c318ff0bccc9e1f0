// Merging two entries for one person. What that does to a sign-off is in sign_off_changes.tests.
import tasks
import server/db
import server/scenarios { Reply, TestClient, anonymous }
import server/test_db
import /src/main { with_server }
import ./helpers/clients {
  add_class, add_company, add_person, admin, give, hold, merge, new_account, sign_off,
}
import ./helpers/groups { enter_group, enter_hidden_owner }
import ./helpers/replies { chains_shown, entries_at, owners_of, rows_at }

with main

// Each holding's id, person and shares, in a class that only people hold.
fn holdings_in(ann: TestClient, class: Int) -> List<Text> {
  rows_at(ann.get("/share-classes/{class}/holdings"), "items", ["id", "holder.person", "shares"])
}

fn controller_of(ann: TestClient, customer: Str) -> Text {
  ann.get("{customer}/control").json_at("controller")
}

// Pia Stone is person 1 and P. Stone 2, who have holdings 1 and 2 in class 1. P. Stone also has
// holding 3, in class 2.
fn enter_twins(ann: TestClient) -> Text {
  holdings = [("Pia Stone", "Acme", 30), ("P. Stone", "Acme", 20), ("P. Stone", "Birch", 10)]
  enter_group(ann, ["Acme", "Birch"], holdings)
}

// Merges person 2 into person 1 while another analyst acts. Returns the status that they get.
fn race_merge(ann: TestClient, act: fn(TestClient) -> Reply) -> Int {
  bo = new_account("analyst")
  statuses = simulate(only: [], () => tasks.map_index(2, i => {
    if i == 0 { merge(ann, kept: 1, duplicate: 2).status() } else { act(bo).status() }
  }))

  expect statuses[0] == 200
  statuses[1]
}

test "someone who was entered twice is disclosed once the entries are merged" {
  with_server(() => {
    ann = new_account("analyst")
    acme = enter_hidden_owner(ann)
    (quinn, rae) = ("Quinn 11/20 55: stake votes control", "Rae 33/200 30: votes")
    expect entries_at(ann.get("{acme}/disclosure"), "disclose") == [quinn, rae]

    merged = merge(ann, kept: 2, duplicate: 4)
    expect merged.status() == 200 and merged.body == `{"id":2,"name":"Pia Stone"}`
    expect entries_at(ann.get("{acme}/disclosure"), "disclose")
      == [quinn, "Pia Stone 57/200 15: stake", rae]
    expect chains_shown(ann.get("{acme}/owners"))[1]
      == "57/200 = 3/20 (Acme) + 27/200 (Birch, Acme) + 0/1"
    expect holdings_in(ann, 2) == ["4 3 55", "5 2 45"]

    expect ann.get("/people/4").status() == 404
    expect rows_at(ann.get("/people?name=stone"), "items", ["name"]) == ["Pia Stone"]
    expect hold(ann, 1, "person", 4, 1).status() == 400
  })
}

test "two holdings in one class become the kept entry's" {
  with_server(() => {
    ann = new_account("analyst")
    holdings = [("Pia Stone", "Acme", 30), ("P. Stone", "Acme", 25), ("Quinn", "Acme", 45)]
    acme = enter_group(ann, ["Acme"], holdings)
    expect controller_of(ann, acme) == "null"

    expect merge(ann, kept: 1, duplicate: 2).status() == 200
    expect holdings_in(ann, 1) == ["1 1 55", "3 3 45"] and ann.get("/holdings/2").status() == 404
    expect owners_of(ann, acme) == ["Pia Stone 11/20", "Quinn 9/20"]
    expect controller_of(ann, acme) == `{"id":1,"name":"Pia Stone"}`
  })
}

test "a merge can give control of a parent, and so of the customer" {
  with_server(() => {
    ann = new_account("analyst")
    holdings = [
      ("Quinn", "Acme", 49),
      ("Birch", "Acme", 30),
      ("Pia Stone", "Acme", 21),
      ("Rae", "Birch", 49),
      ("Pia Stone", "Birch", 26),
      ("P. Stone", "Birch", 25),
    ]
    acme = enter_group(ann, ["Acme", "Birch"], holdings)
    expect controller_of(ann, acme) == "null" and controller_of(ann, "/companies/2") == "null"
    expect owners_of(ann, acme)
      == ["Quinn 49/100", "Pia Stone 36/125", "Rae 147/1000", "P. Stone 3/40"]

    expect merge(ann, kept: 2, duplicate: 4).status() == 200
    expect owners_of(ann, acme) == ["Quinn 49/100", "Pia Stone 363/1000", "Rae 147/1000"]
    report = ann.get("{acme}/control")
    expect report.text_at("controller.name") == "Pia Stone"
    expect rows_at(report, "steps", ["company.name", "pooled_votes"]) == ["Birch 51", "Acme 51"]
  })
}

test "a merged person has the kept entry's place in the order of entry" {
  with_server(() => {
    ann = new_account("analyst")
    holdings = [("P. Stone", "Acme", 20), ("Quinn", "Acme", 50), ("Pia Stone", "Acme", 30)]
    acme = enter_group(ann, ["Acme"], holdings)
    (kept, duplicate, owners) =
      each((3, 1, "Quinn 1/2, Pia Stone 1/2"), (1, 3, "P. Stone 1/2, Quinn 1/2"))
    expect merge(ann, kept, duplicate).status() == 200
    expect owners_of(ann, acme).join(", ") == owners and controller_of(ann, acme) == "null"
  })
}

test "a kept entry can be merged in its turn, and that outlasts a restart" {
  with_server(() => {
    ann = new_account("analyst")
    holdings = [("Pia Stone", "Acme", 10), ("P. Stone", "Acme", 5), ("Quinn", "Acme", 80)]
    acme = enter_group(ann, ["Acme"], holdings)
    (silent, third) = (add_class(ann, 1, 100, name: "Silent", votes: 0), add_person(ann, "Pia S."))
    for (person, shares) in [(2, 15), (third, 20), (3, 65)] {
      give(ann, silent, "person", person, shares)
    }

    expect owners_of(ann, acme)[0] == "Quinn 29/40"
    unexplained = ann.get("{acme}/owners").json_at("unexplained")
    expect unexplained == `{"fraction":"1/40","percent":2.5000}`

    expect merge(ann, kept: 2, duplicate: third).status() == 200
    expect owners_of(ann, acme) == ["Quinn 29/40", "P. Stone 1/5", "Pia Stone 1/20"]
    expect ann.get("{acme}/owners").json_at("unexplained") == unexplained

    expect merge(ann, kept: 1, duplicate: 2).status() == 200
    scenarios.kill()
    scenarios.start([])
    expect holdings_in(ann, 1) == ["1 1 15", "3 3 80"]
    expect holdings_in(ann, silent) == ["4 1 35", "6 3 65"]
    expect entries_at(ann.get("{acme}/disclosure"), "disclose")
      == ["Quinn 29/40 80: stake votes control", "Pia Stone 1/4 15: stake"]
    expect ann.get("{acme}/owners").json_at("unexplained") == unexplained
  })
}

test "a merge needs an analyst and two people, and its repeat gets the first reply" {
  with_server(() => {
    ann = new_account("analyst")
    (pia, twin) = (add_person(ann, "Pia Stone"), add_person(ann, "P. Stone"))
    for other in [new_account("reviewer"), admin()] {
      expect merge(other, pia, twin).status() == 403
    }

    expect merge(anonymous(), pia, twin).status() == 401
    for duplicate in [twin, 98, 99] { expect merge(ann, 99, duplicate).status() == 404 }
    for duplicate in [99, pia] { expect merge(ann, pia, duplicate).status() == 400 }
    for body in [`{}`, `{"duplicate":null}`, `{"duplicate":"P. Stone"}`] {
      expect ann.post("/people/{pia}/merge", body).status() == 400
      expect ann.post("/people/99/merge", body).status() == 404
    }

    _ = (add_company(ann, "Acme"), add_company(ann, "Acme"))
    expect ann.post("/companies/1/merge", `{"duplicate":2}`).status() == 404
    expect ann.get("/people").int_at("items.size") == 2

    retrying = ann.with_header("idempotency-key", "k")
    first = merge(retrying, pia, twin)
    expect first.status() == 200 and merge(retrying, pia, twin).body == first.body
    expect merge(ann, pia, twin).status() == 400

    expect merge(ann, add_person(ann, "Pia S."), pia).status() == 200
    again = merge(retrying, pia, twin)
    expect again.status() == 200 and again.body == first.body
  })
}

// ## Races and faults

test "of two analysts who merge in opposite directions at once, one has their way" {
  with_server(() => {
    analysts = List.filled_by(2, _ => new_account("analyst"))
    _ = enter_group(analysts[0], ["Acme"], [("Pia Stone", "Acme", 60), ("P. Stone", "Acme", 40)])
    statuses =
      simulate(only: [], () => tasks.map_index(2, i => merge(analysts[i], 1 + i, 2 - i).status()))
    expect statuses.sorted() == [200, 404]

    kept = if statuses[0] == 200 { 1 } else { 2 }
    expect rows_at(admin().get("/people"), "items", ["id"]) == ["{kept}"]
    expect holdings_in(admin(), 1) == ["{kept} {kept} 100"]
  })
}

test "a holding that's corrected during a merge has the correction" {
  with_server(() => {
    ann = new_account("analyst")
    _ = enter_twins(ann)
    holding = each(1, 2, 3)
    status = race_merge(ann, bo => bo.patch("/holdings/{holding}", `{"shares":5}`))

    // The first of two outcomes is that of a correction which came before the merge.
    outcome = (status, (holdings_in(ann, 1) + holdings_in(ann, 2)).join(", "))
    match holding {
      1 => expect outcome is (200, "1 1 25, 3 1 10") | (200, "1 1 5, 3 1 10")
      2 => expect outcome is (200, "1 1 35, 3 1 10") | (404, "1 1 50, 3 1 10")
      else => expect outcome is (200, "1 1 50, 3 1 5")
    }
  })
}

// A route's transaction is too quick for a simulation to start a merge inside it.
test "a merge waits for a correction that's under way, and adds up the corrected shares" {
  with_server(() => {
    ann = new_account("analyst")
    _ = enter_twins(ann)
    (holding, sum) = each((1, 25), (2, 35))
    with db.Pool = db.new_pool(), db.Db = test_db.of_scene() {
      _ = tasks.map_index(2, i => {
        if i == 0 {
          db.transaction_no_retry(tx => {
            _ = tx.execute_and_count("update holding set shares = 5 where id = {holding}")
            _ = tasks.sleep(2s)
          })
        } else {
          _ = tasks.sleep(1s)
          expect merge(ann, kept: 1, duplicate: 2).status() == 200
        }

        i
      })
    }

    expect holdings_in(ann, 1) == ["1 1 {sum}"]
  })
}

test "a holding that's deleted during a merge stays deleted" {
  with_server(() => {
    ann = new_account("analyst")
    _ = enter_twins(ann)
    holding = each(1, 2, 3)
    status = race_merge(ann, bo => bo.delete("/holdings/{holding}"))
    outcome = (status, (holdings_in(ann, 1) + holdings_in(ann, 2)).join(", "))
    match holding {
      1 => expect outcome is (204, "2 1 20, 3 1 10") | (204, "3 1 10")
      2 => expect outcome is (204, "1 1 30, 3 1 10") | (404, "1 1 50, 3 1 10")
      else => expect outcome is (204, "1 1 50")
    }
  })
}

test "a holding that's added during a merge is counted, or refused as it would be afterwards" {
  with_server(() => {
    ann = new_account("analyst")
    _ = enter_twins(ann)
    if each(true, false) {
      status = race_merge(ann, bo => hold(bo, 2, "person", 1, 5))
      expect (status, holdings_in(ann, 2).join(", ")) is (201, "4 1 15") | (409, "3 1 10")
    } else {
      class = add_class(ann, 1, 100, name: "Preferred")
      status = race_merge(ann, bo => hold(bo, class, "person", 2, 5))
      expect (status, holdings_in(ann, class).join(", ")) is (201, "4 1 5") | (400, "")
    }
  })
}

test "no report shows half of a merge" {
  with_server(() => {
    (ann, rex) = (new_account("analyst"), new_account("reviewer"))
    holdings = [("Pia Stone", "Acme", 10), ("P. Stone", "Acme", 30), ("Birch", "Acme", 60)]
    acme = enter_group(ann, ["Acme", "Birch"], holdings)
    give(ann, 2, "person", 2, 100)
    expect sign_off(rex, acme, [2]).status() == 201

    path = each("{acme}/owners", "{acme}/control", "{acme}/disclosure", "/sign-offs/1/changes")
    before = rex.get(path).body
    replies = simulate(only: [], () => tasks.map_index(3, i => {
      if i == 0 { merge(ann, kept: 1, duplicate: 2) } else { rex.get(path) }
    }))

    after = rex.get(path).body
    expect replies[0].status() == 200
    expect replies[1..].all(reply => reply.body == before or reply.body == after)
  })
}

test "whatever fails, a merge happens whole or not at all, and its retry gets 200" {
  set_time_limit(5m)
  with_server(() => {
    ann = new_account("analyst")
    _ = enter_twins(ann)
    retrying = ann.with_header("idempotency-key", "k")
    first = simulate(() => merge(retrying, kept: 1, duplicate: 2))

    held = holdings_in(ann, 1) + holdings_in(ann, 2)
    is_merged = ann.get("/people/2").status() == 404
    expect held.join(", ") == if is_merged { "1 1 50, 3 1 10" } else { "1 1 30, 2 2 20, 3 2 10" }
    expect test_db.rows("select id from former_id").is_empty() != is_merged
    expect is_merged or first.end is not :status(200)

    expect merge(retrying, kept: 1, duplicate: 2).body == `{"id":1,"name":"Pia Stone"}`
    expect holdings_in(ann, 1) + holdings_in(ann, 2) == ["1 1 50", "3 1 10"]
  })
}
