// These tests run the real server beside an empty database, on a simulated network and clock.
import json
import tasks
import server/db
import server/scenarios { Reply, TestClient, anonymous }
import server/test_db
import ./scenes/helpers/clients {
  add_class, add_company, add_person, admin, as_listed, as_state_owned, give, hold, merge, named,
  new_account, sign_off,
}
import ./scenes/helpers/groups { enter_group, enter_hidden_owner, enter_three_holders }
import ./scenes/helpers/replies {
  chains_shown, doubts, entries_at, entry_at, excused_vote_gaps, gaps_at, is_refused_for_people,
  no_changes, owners_of, rows_at, vote_gaps,
}

with main

// ## Sign-offs

test "an incomplete report is only signed off with a note" {
  with_server(() => {
    (ann, rex) = (new_account("analyst"), new_account("reviewer"))
    acme = "/companies/{add_company(ann, "Acme")}"
    first = ann.get("{acme}/disclosure")
    expect entries_at(first, "disclose") == [] and doubts(first) == ["unknown: stake control"]
    expect first.text_at("open.fraction") == "1/1" and vote_gaps(first) == ["Acme"]

    refused = sign_off(rex, acme, [])
    expect refused.status() == 409 and refused.contains("needs a note")
    expect is_refused_for_people(sign_off(rex, acme, [1]))
    expect sign_off(rex, acme, [], " ").status() == 400
    expect sign_off(rex, acme, [], "Papers requested").status() == 201
    expect ann.get("/sign-offs/1/changes").json_at("complete") == "false"

    expect rex.put("{acme}/exemption", as_state_owned).status() == 200
    second = ann.get("{acme}/disclosure")
    expect second.text_at("excused.fraction") == "1/1" and doubts(second) == []
    expect sign_off(rex, acme, []).status() == 201

    list = ann.get("{acme}/sign-offs")
    expect rows_at(list, "items", ["id", "signed_by"]) == ["1 3", "2 3"]
    expect list.text_at("items.0.note") == "Papers requested"
    expect list.json_at("items.1.note") == "null" and not list.body.contains("report")
    expect ann.get("/sign-offs/1").json_at("report") == first.body
    expect ann.get("/sign-offs/1/changes").body
      == `{"added":[],"removed":[],"changed":[],"complete":true}`
    expect ann.delete(acme).status() == 409
  })
}

test "a sign-off shows an exemption that only excused votes, even after it has ended" {
  with_server(() => {
    (ann, rex) = (new_account("analyst"), new_account("reviewer"))
    (acme, birch) = (add_company(ann, "Acme"), add_company(ann, "Birch"))
    silent = add_class(ann, acme, 100, votes: 0)
    for name in ["Mia", "Zed", "Abe", "Kit", "Bo"] {
      give(ann, silent, "person", add_person(ann, name), 20)
    }

    give(ann, add_class(ann, acme, 1, name: "Golden", capital: 0), "company", birch, 1)
    first = ann.get("/companies/{acme}/disclosure")
    expect vote_gaps(first) == ["Birch"] and excused_vote_gaps(first) == []
    expect doubts(first) != []

    expect rex.put("/companies/{birch}/exemption", as_listed).status() == 200
    report = ann.get("/companies/{acme}/disclosure")
    expect vote_gaps(report) == [] and gaps_at(report, "excused") == ["0/1"]
    expect excused_vote_gaps(report) == ["Birch"] and doubts(report) == []
    expect sign_off(rex, "/companies/{acme}", []).status() == 201

    expect rex.delete("/companies/{birch}/exemption").status() == 204
    expect ann.get("/sign-offs/1").json_at("report.excused_vote_gaps") == first.json_at("vote_gaps")
  })
}

test "a sign-off names exactly the people, and reads the same whatever happens afterwards" {
  with_server(() => {
    (ann, rex) = (new_account("analyst"), new_account("reviewer"))
    acme = enter_three_holders(ann)
    wrong: List<List<Int>> = [[], [1], [1, 2, 3], [1, 3], [1, 2, 99]]
    for people in wrong {
      expect is_refused_for_people(sign_off(rex, acme, people))
      expect is_refused_for_people(sign_off(rex, acme, people, "A note doesn't help"))
    }

    expect sign_off(ann, acme, [2, 1]).status() == 403
    retrying = rex.with_header("idempotency-key", "k")
    signed = sign_off(retrying, acme, [2, 1])
    expect signed.status() == 201 and signed.json_at("report") == ann.get("{acme}/disclosure").body
    expect signed.body.starts_with(`{"id":1,"signed_by":3,"signed_at":"2027-03-01`)
    expect sign_off(retrying, acme, [2, 1]).body == signed.body

    expect ann.delete("/holdings/2").status() == 204 and ann.delete("/people/2").status() == 204
    expect ann.patch("/holdings/3", `{"shares":40}`).status() == 200
    expect ann.patch("/people/1", named("Pia Stone")).status() == 200
    expect ann.patch(acme, named("Acme Two")).status() == 200
    expect rex.put("/threshold", `{"percent":10}`).status() == 200
    scenarios.kill()
    scenarios.start([])
    expect ann.get("/sign-offs/1").body == signed.body
    expect sign_off(retrying, acme, [2, 1]).body == signed.body
    expect ann.get("{acme}/sign-offs").int_at("items.size") == 1

    changes = ann.get("/sign-offs/1/changes")
    expect entries_at(changes, "added") == ["Rae 2/5 40: stake votes"]
    expect entries_at(changes, "removed") == ["Quinn 3/10 30: stake votes"]
    expect changes.json_at("removed.0") == signed.json_at("report.disclose.1")
    expect changes.json_at("complete") == "true"
  })
}

// Each item's saved entries, and then today's.
fn changed_in(changes: Reply) -> List<Text> {
  List.filled_by(changes.int_at("changed.size"), at => {
    then = entries_at(changes, "changed.{at}.then").join(", ")
    "{then} -> {entry_at(changes, "changed.{at}.now")}"
  })
}

test "a sign-off's changes show control passing between people whom it named" {
  with_server(() => {
    (ann, rex) = (new_account("analyst"), new_account("reviewer"))
    acme = enter_group(ann, ["Acme"], [("Pia", "Acme", 60), ("Quinn", "Acme", 40)])
    signed = sign_off(rex, acme, [1, 2])
    expect changed_in(changes_with(ann, pia: 55, quinn: 45)) == []

    passed = changes_with(ann, pia: 30, quinn: 70)
    expect changed_in(passed) == [
      "Quinn 2/5 40: stake votes -> Quinn 7/10 70: stake votes control",
      "Pia 3/5 60: stake votes control -> Pia 3/10 30: stake votes",
    ]
    expect passed.json_at("changed.0.then.0") == signed.json_at("report.disclose.1")
    expect passed.json_at("changed.0.now") == ann.get("{acme}/disclosure").json_at("disclose.0")
    expect entries_at(passed, "added") == [] and entries_at(passed, "removed") == []

    left = changes_with(ann, pia: 10, quinn: 90)
    expect changed_in(left) == ["Quinn 2/5 40: stake votes -> Quinn 9/10 90: stake votes control"]
    expect entries_at(left, "removed") == ["Pia 3/5 60: stake votes control"]
  })
}

// Moves shares from holding 1 to holding 2, and returns the first sign-off's changes.
fn changes_with(ann: TestClient, pia: Int, quinn: Int) -> Reply {
  expect ann.patch("/holdings/1", json.object().put("shares", pia).finish()).status() == 200
  expect ann.patch("/holdings/2", json.object().put("shares", quinn).finish()).status() == 200
  ann.get("/sign-offs/1/changes")
}

test "a sign-off needs a customer, people who aren't repeated, and any note within its limits" {
  with_server(() => {
    (ann, rex) = (new_account("analyst"), new_account("reviewer"))
    acme = enter_three_holders(ann)
    expect sign_off(rex, "/companies/99", []).status() == 404
    expect sign_off(rex, acme, [1, 2, 1]).status() == 400
    for body in [`{}`, `{"people":null}`, `{"people":["Pia"]}`] {
      expect rex.post("{acme}/sign-offs", body).status() == 400
    }

    // So many people are too large a body for any other route.
    expect is_refused_for_people(sign_off(rex, acme, List.filled_by(10_000, at => 1_000_000 + at)))

    for note in ["", "\u{200b}\u{a0}", "x".repeat(2001), "a\u{0}b"] {
      expect sign_off(rex, acme, [1, 2], note).status() == 400
    }

    expect ann.get("{acme}/sign-offs").int_at("items.size") == 0
    expect sign_off(rex, acme, [1, 2], "é".repeat(2000)).text_at("note") == "é".repeat(2000)
    expect rex.post("{acme}/sign-offs", `{"people":[1,2],"note":null}`).status() == 201
  })
}

test "a customer's own sign-offs come in pages, and don't stop a parent's deletion" {
  with_server(() => {
    (ann, rex) = (new_account("analyst"), new_account("reviewer"))
    acme = enter_group(ann, ["Acme", "Birch", "Cedar"], [("Birch", "Acme", 100)])
    for customer in [acme, "/companies/3", acme, acme] { _ = sign_off(rex, customer, [], "Asked") }
    page = ann.get("{acme}/sign-offs?limit=2")
    expect rows_at(page, "items", ["id"]) == ["1", "3"]
    expect rows_at(ann.get("{acme}/sign-offs?after={page.text_at("next")}"), "items", ["id"])
      == ["4"]

    for path in ["/holdings/1", "/share-classes/2", "/companies/2"] {
      expect ann.delete(path).status() == 204
    }

    expect ann.get("/sign-offs/1").text_at("report.vote_gaps.0.name") == "Birch"
    for path in ["/companies/2/sign-offs", "/sign-offs/99", "/sign-offs/99/changes"] {
      expect ann.get(path).status() == 404
    }
  })
}

test "the database refuses to change or delete a sign-off, whatever a later route may ask" {
  with_server(() => {
    signed = sign_off(new_account("reviewer"), enter_three_holders(new_account("analyst")), [1, 2])
    with db.Pool = db.new_pool(), db.Db = test_db.of_scene() {
      db.transaction(tx => tx.execute("update company set name = 'Renamed'"))
      expect db.transaction(tx => tx.execute("update sign_off set note = 'Later'")) fails _
      expect db.transaction(tx => tx.execute("delete from sign_off")) fails _
    }

    expect admin().get("/sign-offs/1").body == signed.body
  })
}

test "a retry doesn't sign off twice, even if a reply is lost" {
  with_server(() => {
    acme = enter_three_holders(new_account("analyst"))
    retrying = new_account("reviewer").with_header("idempotency-key", "k")
    _ = simulate(only: [:lost_reply], () => sign_off(retrying, acme, [1, 2]))

    // A sign-off holds its key while the report is made, and can't free it without the database.
    scenarios.wait(1m)
    expect sign_off(retrying, acme, [1, 2]).status() == 201
    expect test_db.rows("select id from sign_off").size == 1
  })
}

test "a sign-off that races changes holds a report that was once true, of the people it named" {
  with_server(() => {
    (ann, rex, roy) = (new_account("analyst"), new_account("reviewer"), new_account("reviewer"))
    acme = enter_three_holders(ann)
    first = ann.get("{acme}/disclosure").body
    _ = simulate(only: [], () => tasks.map_index(2, i => {
      if i == 0 {
        // The old holdings with the new threshold would name the same two people.
        expect ann.patch("/holdings/2", `{"shares":5}`).status() == 200
        expect roy.put("/threshold", `{"percent":20}`).status() == 200
      } else {
        reply = sign_off(rex, acme, [1, 2], "Seen")
        expect is_refused_for_people(reply) or reply.json_at("report") == first
      }

      i
    }))

    expect test_db.rows("select report from sign_off").all(row => row[0] == first)
  })
}

// ## Merges

// Each holding's id, person and shares, in a class that only people hold.
fn holdings_in(ann: TestClient, class: Int) -> List<Text> {
  rows_at(ann.get("/share-classes/{class}/holdings"), "items", ["id", "holder.person", "shares"])
}

fn controller_of(ann: TestClient, customer: Str) -> Text {
  ann.get("{customer}/control").json_at("controller")
}

test "someone who was entered twice is disclosed once the entries are merged" {
  with_server(() => {
    ann = new_account("analyst")
    acme = enter_hidden_owner(ann)
    (quinn, rae) = ("Quinn 11/20 55: stake votes control", "Rae 33/200 30: votes")
    expect entries_at(ann.get("{acme}/disclosure"), "disclose") == [quinn, rae]

    merged = merge(ann, kept: 2, duplicate: 4)
    expect merged.status() == 200 and merged.body == `{"id":2,"name":"Pia Stone"}`
    expect entries_at(ann.get("{acme}/disclosure"), "disclose")
      == [quinn, "Pia Stone 57/200 15: stake", rae]
    expect chains_shown(ann.get("{acme}/owners"))[1]
      == "57/200 = 3/20 (Acme) + 27/200 (Birch, Acme) + 0/1"
    expect holdings_in(ann, 2) == ["4 3 55", "5 2 45"]

    expect ann.get("/people/4").status() == 404
    expect rows_at(ann.get("/people?name=stone"), "items", ["name"]) == ["Pia Stone"]
    expect hold(ann, 1, "person", 4, 1).status() == 400
  })
}

test "two holdings in one class become the kept entry's" {
  with_server(() => {
    ann = new_account("analyst")
    holdings = [("Pia Stone", "Acme", 30), ("P. Stone", "Acme", 25), ("Quinn", "Acme", 45)]
    acme = enter_group(ann, ["Acme"], holdings)
    expect controller_of(ann, acme) == "null"

    expect merge(ann, kept: 1, duplicate: 2).status() == 200
    expect holdings_in(ann, 1) == ["1 1 55", "3 3 45"] and ann.get("/holdings/2").status() == 404
    expect owners_of(ann, acme) == ["Pia Stone 11/20", "Quinn 9/20"]
    expect controller_of(ann, acme) == `{"id":1,"name":"Pia Stone"}`
  })
}

test "a merge can give control of a parent, and so of the customer" {
  with_server(() => {
    ann = new_account("analyst")
    holdings = [
      ("Quinn", "Acme", 49),
      ("Birch", "Acme", 30),
      ("Pia Stone", "Acme", 21),
      ("Rae", "Birch", 49),
      ("Pia Stone", "Birch", 26),
      ("P. Stone", "Birch", 25),
    ]
    acme = enter_group(ann, ["Acme", "Birch"], holdings)
    expect controller_of(ann, acme) == "null" and controller_of(ann, "/companies/2") == "null"
    expect owners_of(ann, acme)
      == ["Quinn 49/100", "Pia Stone 36/125", "Rae 147/1000", "P. Stone 3/40"]

    expect merge(ann, kept: 2, duplicate: 4).status() == 200
    expect owners_of(ann, acme) == ["Quinn 49/100", "Pia Stone 363/1000", "Rae 147/1000"]
    report = ann.get("{acme}/control")
    expect report.text_at("controller.name") == "Pia Stone"
    expect rows_at(report, "steps", ["company.name", "pooled_votes"]) == ["Birch 51", "Acme 51"]
  })
}

test "a merged person has the kept entry's place in the order of entry" {
  with_server(() => {
    ann = new_account("analyst")
    holdings = [("P. Stone", "Acme", 20), ("Quinn", "Acme", 50), ("Pia Stone", "Acme", 30)]
    acme = enter_group(ann, ["Acme"], holdings)
    (kept, duplicate, owners) =
      each((3, 1, "Quinn 1/2, Pia Stone 1/2"), (1, 3, "P. Stone 1/2, Quinn 1/2"))
    expect merge(ann, kept, duplicate).status() == 200
    expect owners_of(ann, acme).join(", ") == owners and controller_of(ann, acme) == "null"
  })
}

test "a kept entry can be merged in its turn, and that outlasts a restart" {
  with_server(() => {
    ann = new_account("analyst")
    holdings = [("Pia Stone", "Acme", 10), ("P. Stone", "Acme", 5), ("Quinn", "Acme", 80)]
    acme = enter_group(ann, ["Acme"], holdings)
    (silent, third) = (add_class(ann, 1, 100, name: "Silent", votes: 0), add_person(ann, "Pia S."))
    for (person, shares) in [(2, 15), (third, 20), (3, 65)] {
      give(ann, silent, "person", person, shares)
    }

    expect owners_of(ann, acme)[0] == "Quinn 29/40"
    unexplained = ann.get("{acme}/owners").json_at("unexplained")
    expect unexplained == `{"fraction":"1/40","percent":2.5000}`

    expect merge(ann, kept: 2, duplicate: third).status() == 200
    expect owners_of(ann, acme) == ["Quinn 29/40", "P. Stone 1/5", "Pia Stone 1/20"]
    expect ann.get("{acme}/owners").json_at("unexplained") == unexplained

    expect merge(ann, kept: 1, duplicate: 2).status() == 200
    scenarios.kill()
    scenarios.start([])
    expect holdings_in(ann, 1) == ["1 1 15", "3 3 80"]
    expect holdings_in(ann, silent) == ["4 1 35", "6 3 65"]
    expect entries_at(ann.get("{acme}/disclosure"), "disclose")
      == ["Quinn 29/40 80: stake votes control", "Pia Stone 1/4 15: stake"]
    expect ann.get("{acme}/owners").json_at("unexplained") == unexplained
  })
}

test "a merge needs an analyst and two people, and its repeat gets the first reply" {
  with_server(() => {
    ann = new_account("analyst")
    (pia, twin) = (add_person(ann, "Pia Stone"), add_person(ann, "P. Stone"))
    for other in [new_account("reviewer"), admin()] {
      expect merge(other, pia, twin).status() == 403
    }

    expect merge(anonymous(), pia, twin).status() == 401
    for duplicate in [twin, 98, 99] { expect merge(ann, 99, duplicate).status() == 404 }
    for duplicate in [99, pia] { expect merge(ann, pia, duplicate).status() == 400 }
    for body in [`{}`, `{"duplicate":null}`, `{"duplicate":"P. Stone"}`] {
      expect ann.post("/people/{pia}/merge", body).status() == 400
      expect ann.post("/people/99/merge", body).status() == 404
    }

    _ = (add_company(ann, "Acme"), add_company(ann, "Acme"))
    expect ann.post("/companies/1/merge", `{"duplicate":2}`).status() == 404
    expect ann.get("/people").int_at("items.size") == 2

    retrying = ann.with_header("idempotency-key", "k")
    first = merge(retrying, pia, twin)
    expect first.status() == 200 and merge(retrying, pia, twin).body == first.body
    expect merge(ann, pia, twin).status() == 400

    expect merge(ann, add_person(ann, "Pia S."), pia).status() == 200
    again = merge(retrying, pia, twin)
    expect again.status() == 200 and again.body == first.body
  })
}

test "a sign-off reads the same after merges, and they show nobody leaving or arriving" {
  with_server(() => {
    (ann, rex) = (new_account("analyst"), new_account("reviewer"))
    acme = enter_three_holders(ann)
    signed = sign_off(rex, acme, [1, 2])

    // Quinn goes into an entry that was also named, one that wasn't, or one that holds nothing.
    kept = each(1, 3, add_person(ann, "Q."))
    expect merge(ann, kept, duplicate: 2).status() == 200
    expect ann.get("/sign-offs/1/changes").body == no_changes

    last = add_person(ann, "Quinn Ash")
    expect merge(ann, last, duplicate: kept).status() == 200
    scenarios.kill()
    scenarios.start([])
    expect ann.get("/sign-offs/1/changes").body == no_changes
    expect ann.get("/sign-offs/1").body == signed.body

    // A new sign-off has to name the entry that was kept.
    expect is_refused_for_people(sign_off(rex, acme, [1, 2]))
    expect sign_off(rex, acme, if kept == 1 { [last] } else { [1, last] }).status() == 201
    expect ann.get("/sign-offs/2/changes").body == no_changes
  })
}

test "someone whom a merge brings to light has been added since the sign-off" {
  with_server(() => {
    (ann, rex) = (new_account("analyst"), new_account("reviewer"))
    expect sign_off(rex, enter_hidden_owner(ann), [1, 3]).status() == 201
    expect merge(ann, kept: 2, duplicate: 4).status() == 200
    changes = ann.get("/sign-offs/1/changes")
    expect entries_at(changes, "added") == ["Pia Stone 57/200 15: stake"]
    expect entries_at(changes, "removed") == []
  })
}

test "a merged person's reasons are compared with those of all of their saved entries" {
  with_server(() => {
    (ann, rex) = (new_account("analyst"), new_account("reviewer"))
    holdings = [("Pia", "Acme", 30), ("P. Stone", "Acme", 30), ("Quinn", "Acme", 40)]
    signed = sign_off(rex, enter_group(ann, ["Acme"], holdings), [1, 2, 3])
    both = "[{signed.json_at("report.disclose.1")},{signed.json_at("report.disclose.2")}]"
    expect merge(ann, kept: 1, duplicate: 2).status() == 200
    merged = ann.get("/sign-offs/1/changes")
    expect changed_in(merged) == [
      "Pia 3/10 30: stake votes, P. Stone 3/10 30: stake votes -> Pia 3/5 60: stake votes control",
    ]
    expect merged.json_at("changed.0.then") == both
    expect entries_at(merged, "added") == [] and entries_at(merged, "removed") == []

    expect ann.patch("/holdings/1", `{"shares":5}`).status() == 200
    cut = ann.get("/sign-offs/1/changes")
    expect changed_in(cut) == [] and cut.json_at("removed") == both
  })
}

test "a merge changes nothing if the saved entries had the same reasons between them" {
  with_server(() => {
    (ann, rex) = (new_account("analyst"), new_account("reviewer"))
    acme = add_company(ann, "Acme")
    (pia, twin) = (add_person(ann, "Pia"), add_person(ann, "P. Stone"))
    give(ann, add_class(ann, acme, 100, name: "Silent", votes: 0), "person", pia, 100)
    give(ann, add_class(ann, acme, 1, name: "Golden", capital: 0), "person", twin, 1)
    expect entries_at(sign_off(rex, "/companies/{acme}", [pia, twin]), "report.disclose")
      == ["Pia 1/1 0: stake", "P. Stone 0/1 1: votes control"]
    expect merge(ann, kept: twin, duplicate: pia).status() == 200
    expect changed_in(ann.get("/sign-offs/1/changes")) == []

    expect ann.delete("/holdings/2").status() == 204
    expect changed_in(ann.get("/sign-offs/1/changes"))
      == ["Pia 1/1 0: stake, P. Stone 0/1 1: votes control -> P. Stone 1/1 0: stake"]
  })
}

test "a merged person who really leaves is removed as they were signed, and can be deleted" {
  with_server(() => {
    (ann, rex) = (new_account("analyst"), new_account("reviewer"))
    signed = sign_off(rex, enter_three_holders(ann), [1, 2])
    expect merge(ann, kept: 3, duplicate: 2).status() == 200
    expect ann.patch("/holdings/3", `{"shares":5}`).status() == 200
    expect ann.get("/sign-offs/1/changes").json_at("removed")
      == "[{signed.json_at("report.disclose.1")}]"

    expect merge(ann, kept: 3, duplicate: 1).status() == 200
    expect entries_at(ann.get("/sign-offs/1/changes"), "removed") == []
    for path in ["/holdings/3", "/people/3"] {
      expect ann.delete(path).status() == 204
      changes = ann.get("/sign-offs/1/changes")
      expect changes.json_at("removed") == signed.json_at("report.disclose")
      expect entries_at(changes, "added") == []
    }
  })
}

test "of two analysts who merge in opposite directions at once, one has their way" {
  with_server(() => {
    analysts = List.filled_by(2, _ => new_account("analyst"))
    _ = enter_group(analysts[0], ["Acme"], [("Pia Stone", "Acme", 60), ("P. Stone", "Acme", 40)])
    statuses =
      simulate(only: [], () => tasks.map_index(2, i => merge(analysts[i], 1 + i, 2 - i).status()))
    expect statuses.sorted() == [200, 404]

    kept = if statuses[0] == 200 { 1 } else { 2 }
    expect rows_at(admin().get("/people"), "items", ["id"]) == ["{kept}"]
    expect holdings_in(admin(), 1) == ["{kept} {kept} 100"]
  })
}

// Pia Stone is person 1 and P. Stone 2, who have holdings 1 and 2 in class 1. P. Stone also has
// holding 3, in class 2.
fn enter_twins(ann: TestClient) -> Text {
  holdings = [("Pia Stone", "Acme", 30), ("P. Stone", "Acme", 20), ("P. Stone", "Birch", 10)]
  enter_group(ann, ["Acme", "Birch"], holdings)
}

// Merges person 2 into person 1 while another analyst acts. Returns the status that they get.
fn race_merge(ann: TestClient, act: fn(TestClient) -> Reply) -> Int {
  bo = new_account("analyst")
  statuses = simulate(only: [], () => tasks.map_index(2, i => {
    if i == 0 { merge(ann, kept: 1, duplicate: 2).status() } else { act(bo).status() }
  }))

  expect statuses[0] == 200
  statuses[1]
}

test "a holding that's corrected during a merge has the correction" {
  with_server(() => {
    ann = new_account("analyst")
    _ = enter_twins(ann)
    holding = each(1, 2, 3)
    status = race_merge(ann, bo => bo.patch("/holdings/{holding}", `{"shares":5}`))

    // The first of two outcomes is that of a correction which came before the merge.
    outcome = (status, (holdings_in(ann, 1) + holdings_in(ann, 2)).join(", "))
    match holding {
      1 => expect outcome is (200, "1 1 25, 3 1 10") | (200, "1 1 5, 3 1 10")
      2 => expect outcome is (200, "1 1 35, 3 1 10") | (404, "1 1 50, 3 1 10")
      else => expect outcome is (200, "1 1 50, 3 1 5")
    }
  })
}

// A route's transaction is too quick for a simulation to start a merge inside it.
test "a merge waits for a correction that's under way, and adds up the corrected shares" {
  with_server(() => {
    ann = new_account("analyst")
    _ = enter_twins(ann)
    (holding, sum) = each((1, 25), (2, 35))
    with db.Pool = db.new_pool(), db.Db = test_db.of_scene() {
      _ = tasks.map_index(2, i => {
        if i == 0 {
          db.transaction_no_retry(tx => {
            _ = tx.execute_and_count("update holding set shares = 5 where id = {holding}")
            _ = tasks.sleep(2s)
          })
        } else {
          _ = tasks.sleep(1s)
          expect merge(ann, kept: 1, duplicate: 2).status() == 200
        }

        i
      })
    }

    expect holdings_in(ann, 1) == ["1 1 {sum}"]
  })
}

test "a holding that's deleted during a merge stays deleted" {
  with_server(() => {
    ann = new_account("analyst")
    _ = enter_twins(ann)
    holding = each(1, 2, 3)
    status = race_merge(ann, bo => bo.delete("/holdings/{holding}"))
    outcome = (status, (holdings_in(ann, 1) + holdings_in(ann, 2)).join(", "))
    match holding {
      1 => expect outcome is (204, "2 1 20, 3 1 10") | (204, "3 1 10")
      2 => expect outcome is (204, "1 1 30, 3 1 10") | (404, "1 1 50, 3 1 10")
      else => expect outcome is (204, "1 1 50")
    }
  })
}

test "a holding that's added during a merge is counted, or refused as it would be afterwards" {
  with_server(() => {
    ann = new_account("analyst")
    _ = enter_twins(ann)
    if each(true, false) {
      status = race_merge(ann, bo => hold(bo, 2, "person", 1, 5))
      expect (status, holdings_in(ann, 2).join(", ")) is (201, "4 1 15") | (409, "3 1 10")
    } else {
      class = add_class(ann, 1, 100, name: "Preferred")
      status = race_merge(ann, bo => hold(bo, class, "person", 2, 5))
      expect (status, holdings_in(ann, class).join(", ")) is (201, "4 1 5") | (400, "")
    }
  })
}

test "no report shows half of a merge" {
  with_server(() => {
    (ann, rex) = (new_account("analyst"), new_account("reviewer"))
    holdings = [("Pia Stone", "Acme", 10), ("P. Stone", "Acme", 30), ("Birch", "Acme", 60)]
    acme = enter_group(ann, ["Acme", "Birch"], holdings)
    give(ann, 2, "person", 2, 100)
    expect sign_off(rex, acme, [2]).status() == 201

    path = each("{acme}/owners", "{acme}/control", "{acme}/disclosure", "/sign-offs/1/changes")
    before = rex.get(path).body
    replies = simulate(only: [], () => tasks.map_index(3, i => {
      if i == 0 { merge(ann, kept: 1, duplicate: 2) } else { rex.get(path) }
    }))

    after = rex.get(path).body
    expect replies[0].status() == 200
    expect replies[1..].all(reply => reply.body == before or reply.body == after)
  })
}

test "whatever fails, a merge happens whole or not at all, and its retry gets 200" {
  set_time_limit(5m)
  with_server(() => {
    ann = new_account("analyst")
    _ = enter_twins(ann)
    retrying = ann.with_header("idempotency-key", "k")
    first = simulate(() => merge(retrying, kept: 1, duplicate: 2))

    held = holdings_in(ann, 1) + holdings_in(ann, 2)
    is_merged = ann.get("/people/2").status() == 404
    expect held.join(", ") == if is_merged { "1 1 50, 3 1 10" } else { "1 1 30, 2 2 20, 3 2 10" }
    expect test_db.rows("select id from former_id").is_empty() != is_merged
    expect is_merged or first.end is not :status(200)

    expect merge(retrying, kept: 1, duplicate: 2).body == `{"id":1,"name":"Pia Stone"}`
    expect holdings_in(ann, 1) + holdings_in(ann, 2) == ["1 1 50", "3 1 10"]
  })
}
