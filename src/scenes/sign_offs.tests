// Signing off a disclosure report, and reading it back.
import tasks
import server/db
import server/scenarios
import server/test_db
import /src/main { with_server }
import ./helpers/clients {
  add_class, add_company, add_person, admin, as_listed, as_state_owned, give, named, new_account,
  sign_off,
}
import ./helpers/groups { enter_group, enter_three_holders }
import ./helpers/replies {
  doubts, entries_at, excused_vote_gaps, gaps_at, is_refused_for_people, rows_at, vote_gaps,
}

with main

test "an incomplete report is only signed off with a note" {
  with_server(() => {
    (ann, rex) = (new_account("analyst"), new_account("reviewer"))
    acme = "/companies/{add_company(ann, "Acme")}"
    first = ann.get("{acme}/disclosure")
    expect entries_at(first, "disclose") == [] and doubts(first) == ["unknown: stake control"]
    expect first.text_at("open.fraction") == "1/1" and vote_gaps(first) == ["Acme"]

    refused = sign_off(rex, acme, [])
    expect refused.status() == 409 and refused.contains("needs a note")
    expect is_refused_for_people(sign_off(rex, acme, [1]))
    expect sign_off(rex, acme, [], " ").status() == 400
    expect sign_off(rex, acme, [], "Papers requested").status() == 201
    expect ann.get("/sign-offs/1/changes").json_at("complete") == "false"

    expect rex.put("{acme}/exemption", as_state_owned).status() == 200
    second = ann.get("{acme}/disclosure")
    expect second.text_at("excused.fraction") == "1/1" and doubts(second) == []
    expect sign_off(rex, acme, []).status() == 201

    list = ann.get("{acme}/sign-offs")
    expect rows_at(list, "items", ["id", "signed_by"]) == ["1 3", "2 3"]
    expect list.text_at("items.0.note") == "Papers requested"
    expect list.json_at("items.1.note") == "null" and not list.body.contains("report")
    expect ann.get("/sign-offs/1").json_at("report") == first.body
    expect ann.get("/sign-offs/1/changes").body
      == `{"added":[],"removed":[],"changed":[],"complete":true}`
    expect ann.delete(acme).status() == 409
  })
}

test "a sign-off shows an exemption that only excused votes, even after it has ended" {
  with_server(() => {
    (ann, rex) = (new_account("analyst"), new_account("reviewer"))
    (acme, birch) = (add_company(ann, "Acme"), add_company(ann, "Birch"))
    silent = add_class(ann, acme, 100, votes: 0)
    for name in ["Mia", "Zed", "Abe", "Kit", "Bo"] {
      give(ann, silent, "person", add_person(ann, name), 20)
    }

    give(ann, add_class(ann, acme, 1, name: "Golden", capital: 0), "company", birch, 1)
    first = ann.get("/companies/{acme}/disclosure")
    expect vote_gaps(first) == ["Birch"] and excused_vote_gaps(first) == []
    expect doubts(first) != []

    expect rex.put("/companies/{birch}/exemption", as_listed).status() == 200
    report = ann.get("/companies/{acme}/disclosure")
    expect vote_gaps(report) == [] and gaps_at(report, "excused") == ["0/1"]
    expect excused_vote_gaps(report) == ["Birch"] and doubts(report) == []
    expect sign_off(rex, "/companies/{acme}", []).status() == 201

    expect rex.delete("/companies/{birch}/exemption").status() == 204
    expect ann.get("/sign-offs/1").json_at("report.excused_vote_gaps") == first.json_at("vote_gaps")
  })
}

test "a sign-off names exactly the people, and reads the same whatever happens afterwards" {
  with_server(() => {
    (ann, rex) = (new_account("analyst"), new_account("reviewer"))
    acme = enter_three_holders(ann)
    wrong: List<List<Int>> = [[], [1], [1, 2, 3], [1, 3], [1, 2, 99]]
    for people in wrong {
      expect is_refused_for_people(sign_off(rex, acme, people))
      expect is_refused_for_people(sign_off(rex, acme, people, "A note doesn't help"))
    }

    expect sign_off(ann, acme, [2, 1]).status() == 403
    retrying = rex.with_header("idempotency-key", "k")
    signed = sign_off(retrying, acme, [2, 1])
    expect signed.status() == 201 and signed.json_at("report") == ann.get("{acme}/disclosure").body
    expect signed.body.starts_with(`{"id":1,"signed_by":3,"signed_at":"2027-03-01`)
    expect sign_off(retrying, acme, [2, 1]).body == signed.body

    expect ann.delete("/holdings/2").status() == 204 and ann.delete("/people/2").status() == 204
    expect ann.patch("/holdings/3", `{"shares":40}`).status() == 200
    expect ann.patch("/people/1", named("Pia Stone")).status() == 200
    expect ann.patch(acme, named("Acme Two")).status() == 200
    expect rex.put("/threshold", `{"percent":10}`).status() == 200
    scenarios.kill()
    scenarios.start([])
    expect ann.get("/sign-offs/1").body == signed.body
    expect sign_off(retrying, acme, [2, 1]).body == signed.body
    expect ann.get("{acme}/sign-offs").int_at("items.size") == 1

    changes = ann.get("/sign-offs/1/changes")
    expect entries_at(changes, "added") == ["Rae 2/5 40: stake votes"]
    expect entries_at(changes, "removed") == ["Quinn 3/10 30: stake votes"]
    expect changes.json_at("removed.0") == signed.json_at("report.disclose.1")
    expect changes.json_at("complete") == "true"
  })
}

test "a sign-off needs a customer, people who aren't repeated, and any note within its limits" {
  with_server(() => {
    (ann, rex) = (new_account("analyst"), new_account("reviewer"))
    acme = enter_three_holders(ann)
    expect sign_off(rex, "/companies/99", []).status() == 404
    expect sign_off(rex, acme, [1, 2, 1]).status() == 400
    for body in [`{}`, `{"people":null}`, `{"people":["Pia"]}`] {
      expect rex.post("{acme}/sign-offs", body).status() == 400
    }

    // So many people are too large a body for any other route.
    expect is_refused_for_people(sign_off(rex, acme, List.filled_by(10_000, at => 1_000_000 + at)))

    for note in ["", "\u{200b}\u{a0}", "x".repeat(2001), "a\u{0}b"] {
      expect sign_off(rex, acme, [1, 2], note).status() == 400
    }

    expect ann.get("{acme}/sign-offs").int_at("items.size") == 0
    expect sign_off(rex, acme, [1, 2], "é".repeat(2000)).text_at("note") == "é".repeat(2000)
    expect rex.post("{acme}/sign-offs", `{"people":[1,2],"note":null}`).status() == 201
  })
}

test "a customer's own sign-offs come in pages, and don't stop a parent's deletion" {
  with_server(() => {
    (ann, rex) = (new_account("analyst"), new_account("reviewer"))
    acme = enter_group(ann, ["Acme", "Birch", "Cedar"], [("Birch", "Acme", 100)])
    for customer in [acme, "/companies/3", acme, acme] { _ = sign_off(rex, customer, [], "Asked") }
    page = ann.get("{acme}/sign-offs?limit=2")
    expect rows_at(page, "items", ["id"]) == ["1", "3"]
    expect rows_at(ann.get("{acme}/sign-offs?after={page.text_at("next")}"), "items", ["id"])
      == ["4"]

    for path in ["/holdings/1", "/share-classes/2", "/companies/2"] {
      expect ann.delete(path).status() == 204
    }

    expect ann.get("/sign-offs/1").text_at("report.vote_gaps.0.name") == "Birch"
    for path in ["/companies/2/sign-offs", "/sign-offs/99", "/sign-offs/99/changes"] {
      expect ann.get(path).status() == 404
    }
  })
}

test "the database refuses to change or delete a sign-off, whatever a later route may ask" {
  with_server(() => {
    signed = sign_off(new_account("reviewer"), enter_three_holders(new_account("analyst")), [1, 2])
    with db.Pool = db.new_pool(), db.Db = test_db.of_scene() {
      db.transaction(tx => tx.execute("update company set name = 'Renamed'"))
      expect db.transaction(tx => tx.execute("update sign_off set note = 'Later'")) fails _
      expect db.transaction(tx => tx.execute("delete from sign_off")) fails _
    }

    expect admin().get("/sign-offs/1").body == signed.body
  })
}

test "a retry doesn't sign off twice, even if a reply is lost" {
  with_server(() => {
    acme = enter_three_holders(new_account("analyst"))
    retrying = new_account("reviewer").with_header("idempotency-key", "k")
    _ = simulate(only: [:lost_reply], () => sign_off(retrying, acme, [1, 2]))

    // A sign-off holds its key while the report is made, and can't free it without the database.
    scenarios.wait(1m)
    expect sign_off(retrying, acme, [1, 2]).status() == 201
    expect test_db.rows("select id from sign_off").size == 1
  })
}

test "a sign-off whose reply is too large to keep for a retry is still saved once" {
  with_server(() => {
    (ann, rex) = (new_account("analyst"), new_account("reviewer"))
    _ = add_class(ann, add_company(ann, "Acme"), 1200)
    with db.Pool = db.new_pool(), db.Db = test_db.of_scene() {
      db.transaction(tx => {
        tx.execute(
          "insert into person select n, repeat(chr(119070), 200) from generate_series(1, 1200) n"
        )
        tx.execute(
          "insert into holding (share_class_id, holder_person_id, shares) select 1, id, 1 from person"
        )
      })
    }

    expect rex.put("/threshold", `{"percent":0.0001}`).status() == 200
    retrying = rex.with_header("idempotency-key", "k")
    everyone = List.filled_by(1200, at => at + 1)
    signed = sign_off(retrying, "/companies/1", everyone)
    expect signed.status() == 201 and signed.json_at("report").size > 1 << 20

    again = sign_off(retrying, "/companies/1", everyone)
    expect again.status() == 409 and again.text_at("code") == "already_done"
    expect ann.get("/companies/1/sign-offs").int_at("items.size") == 1
  })
}

test "a sign-off that races changes holds a report that was once true, of the people it named" {
  with_server(() => {
    (ann, rex, roy) = (new_account("analyst"), new_account("reviewer"), new_account("reviewer"))
    acme = enter_three_holders(ann)
    first = ann.get("{acme}/disclosure").body
    _ = simulate(only: [], () => tasks.map_index(2, i => {
      if i == 0 {
        // The old holdings with the new threshold would name the same two people.
        expect ann.patch("/holdings/2", `{"shares":5}`).status() == 200
        expect roy.put("/threshold", `{"percent":20}`).status() == 200
      } else {
        reply = sign_off(rex, acme, [1, 2], "Seen")
        expect is_refused_for_people(reply) or reply.json_at("report") == first
      }

      i
    }))

    expect test_db.rows("select report from sign_off").all(row => row[0] == first)
  })
}
