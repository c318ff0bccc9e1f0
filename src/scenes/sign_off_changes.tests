// What has changed since a sign-off, including after merges.
import json
import server/scenarios { Reply, TestClient }
import /src/main { with_server }
import ./helpers/clients { add_class, add_company, add_person, give, merge, new_account, sign_off }
import ./helpers/groups { enter_group, enter_hidden_owner, enter_three_holders }
import ./helpers/replies { entries_at, entry_at, is_refused_for_people, no_changes }

with main

// Each item's saved entries, and then today's.
fn changed_in(changes: Reply) -> List<Text> {
  List.filled_by(changes.int_at("changed.size"), at => {
    then = entries_at(changes, "changed.{at}.then").join(", ")
    "{then} -> {entry_at(changes, "changed.{at}.now")}"
  })
}

// Moves shares from holding 1 to holding 2, and returns the first sign-off's changes.
fn changes_with(ann: TestClient, pia: Int, quinn: Int) -> Reply {
  expect ann.patch("/holdings/1", json.object().put("shares", pia).finish()).status() == 200
  expect ann.patch("/holdings/2", json.object().put("shares", quinn).finish()).status() == 200
  ann.get("/sign-offs/1/changes")
}

test "a sign-off's changes show control passing between people whom it named" {
  with_server(() => {
    (ann, rex) = (new_account("analyst"), new_account("reviewer"))
    acme = enter_group(ann, ["Acme"], [("Pia", "Acme", 60), ("Quinn", "Acme", 40)])
    signed = sign_off(rex, acme, [1, 2])
    expect changed_in(changes_with(ann, pia: 55, quinn: 45)) == []

    passed = changes_with(ann, pia: 30, quinn: 70)
    expect changed_in(passed) == [
      "Quinn 2/5 40: stake votes -> Quinn 7/10 70: stake votes control",
      "Pia 3/5 60: stake votes control -> Pia 3/10 30: stake votes",
    ]
    expect passed.json_at("changed.0.then.0") == signed.json_at("report.disclose.1")
    expect passed.json_at("changed.0.now") == ann.get("{acme}/disclosure").json_at("disclose.0")
    expect entries_at(passed, "added") == [] and entries_at(passed, "removed") == []

    left = changes_with(ann, pia: 10, quinn: 90)
    expect changed_in(left) == ["Quinn 2/5 40: stake votes -> Quinn 9/10 90: stake votes control"]
    expect entries_at(left, "removed") == ["Pia 3/5 60: stake votes control"]
  })
}

test "a new class can add someone to a complete report, and the changes show it" {
  with_server(() => {
    (ann, rex) = (new_account("analyst"), new_account("reviewer"))
    signed = sign_off(rex, enter_group(ann, ["Acme"], [("Pia", "Acme", 100)]), [1])
    expect signed.json_at("report.complete") == "true"

    give(ann, add_class(ann, 1, 100, name: "Preferred"), "person", add_person(ann, "Quinn"), 100)
    changes = ann.get("/sign-offs/1/changes")
    expect entries_at(changes, "added") == ["Quinn 1/2 100: stake votes"]
    expect changed_in(changes) == ["Pia 1/1 100: stake votes control -> Pia 1/2 100: stake votes"]
    expect entries_at(changes, "removed") == [] and changes.json_at("complete") == "true"
  })
}

// ## After merges

test "a sign-off reads the same after merges, and they show nobody leaving or arriving" {
  with_server(() => {
    (ann, rex) = (new_account("analyst"), new_account("reviewer"))
    acme = enter_three_holders(ann)
    signed = sign_off(rex, acme, [1, 2])

    // Quinn goes into an entry that was also named, one that wasn't, or one that holds nothing.
    kept = each(1, 3, add_person(ann, "Q."))
    expect merge(ann, kept, duplicate: 2).status() == 200
    expect ann.get("/sign-offs/1/changes").body == no_changes

    last = add_person(ann, "Quinn Ash")
    expect merge(ann, last, duplicate: kept).status() == 200
    scenarios.kill()
    scenarios.start([])
    expect ann.get("/sign-offs/1/changes").body == no_changes
    expect ann.get("/sign-offs/1").body == signed.body

    // A new sign-off has to name the entry that was kept.
    expect is_refused_for_people(sign_off(rex, acme, [1, 2]))
    expect sign_off(rex, acme, if kept == 1 { [last] } else { [1, last] }).status() == 201
    expect ann.get("/sign-offs/2/changes").body == no_changes
  })
}

test "someone whom a merge brings to light has been added since the sign-off" {
  with_server(() => {
    (ann, rex) = (new_account("analyst"), new_account("reviewer"))
    expect sign_off(rex, enter_hidden_owner(ann), [1, 3]).status() == 201
    expect merge(ann, kept: 2, duplicate: 4).status() == 200
    changes = ann.get("/sign-offs/1/changes")
    expect entries_at(changes, "added") == ["Pia Stone 57/200 15: stake"]
    expect entries_at(changes, "removed") == []
  })
}

test "a merged person's reasons are compared with those of all of their saved entries" {
  with_server(() => {
    (ann, rex) = (new_account("analyst"), new_account("reviewer"))
    holdings = [("Pia", "Acme", 30), ("P. Stone", "Acme", 30), ("Quinn", "Acme", 40)]
    signed = sign_off(rex, enter_group(ann, ["Acme"], holdings), [1, 2, 3])
    both = "[{signed.json_at("report.disclose.1")},{signed.json_at("report.disclose.2")}]"
    expect merge(ann, kept: 1, duplicate: 2).status() == 200
    merged = ann.get("/sign-offs/1/changes")
    expect changed_in(merged) == [
      "Pia 3/10 30: stake votes, P. Stone 3/10 30: stake votes -> Pia 3/5 60: stake votes control",
    ]
    expect merged.json_at("changed.0.then") == both
    expect entries_at(merged, "added") == [] and entries_at(merged, "removed") == []

    expect ann.patch("/holdings/1", `{"shares":5}`).status() == 200
    cut = ann.get("/sign-offs/1/changes")
    expect changed_in(cut) == [] and cut.json_at("removed") == both
  })
}

test "a merge changes nothing if the saved entries had the same reasons between them" {
  with_server(() => {
    (ann, rex) = (new_account("analyst"), new_account("reviewer"))
    acme = add_company(ann, "Acme")
    (pia, twin) = (add_person(ann, "Pia"), add_person(ann, "P. Stone"))
    give(ann, add_class(ann, acme, 100, name: "Silent", votes: 0), "person", pia, 100)
    give(ann, add_class(ann, acme, 1, name: "Golden", capital: 0), "person", twin, 1)
    expect entries_at(sign_off(rex, "/companies/{acme}", [pia, twin]), "report.disclose")
      == ["Pia 1/1 0: stake", "P. Stone 0/1 1: votes control"]
    expect merge(ann, kept: twin, duplicate: pia).status() == 200
    expect changed_in(ann.get("/sign-offs/1/changes")) == []

    expect ann.delete("/holdings/2").status() == 204
    expect changed_in(ann.get("/sign-offs/1/changes"))
      == ["Pia 1/1 0: stake, P. Stone 0/1 1: votes control -> P. Stone 1/1 0: stake"]
  })
}

test "a merged person who really leaves is removed as they were signed, and can be deleted" {
  with_server(() => {
    (ann, rex) = (new_account("analyst"), new_account("reviewer"))
    signed = sign_off(rex, enter_three_holders(ann), [1, 2])
    expect merge(ann, kept: 3, duplicate: 2).status() == 200
    expect ann.patch("/holdings/3", `{"shares":5}`).status() == 200
    expect ann.get("/sign-offs/1/changes").json_at("removed")
      == "[{signed.json_at("report.disclose.1")}]"

    expect merge(ann, kept: 3, duplicate: 1).status() == 200
    expect entries_at(ann.get("/sign-offs/1/changes"), "removed") == []
    for path in ["/holdings/3", "/people/3"] {
      expect ann.delete(path).status() == 204
      changes = ann.get("/sign-offs/1/changes")
      expect changes.json_at("removed") == signed.json_at("report.disclose")
      expect entries_at(changes, "added") == []
    }
  })
}
