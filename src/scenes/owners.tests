// The report on who owns a company.
import tasks
import /src/main { with_server }
import ./helpers/clients { add_class, add_company, add_person, give, named, new_account }
import ./helpers/groups { enter_dual_class_group, enter_group }
import ./helpers/replies { chains_shown, rows_at }

with main

test "stakes go by capital, so the largest owner needn't be the controller" {
  with_server(() => {
    ann = new_account("analyst")
    report = ann.get("/companies/{enter_dual_class_group(ann)}/owners")
    expect report.int_at("owners.size") == 2 and report.text_at("owners.0.person.name") == "Quinn"
    expect report.json_at("owners.0.stake") == `{"fraction":"629/800","percent":78.6250}`
    expect report.json_at("owners.1.stake") == `{"fraction":"63/800","percent":7.8750}`
    expect report.json_at("unexplained") == `{"fraction":"27/200","percent":13.5000}`
    expect report.int_at("gaps.size") == 1 and report.text_at("gaps.0.company.name") == "Acme"
    expect ann.get("/companies/99/owners").status() == 404
  })
}

test "a stake calls for disclosure once it reaches the reviewer's threshold" {
  with_server(() => {
    (ann, rex) = (new_account("analyst"), new_account("reviewer"))
    path = "/companies/{enter_dual_class_group(ann)}/owners"
    expect ann.get(path).json_at("owners.0.must_disclose") == "true"
    expect ann.get(path).json_at("owners.1.must_disclose") == "false"
    expect rex.put("/threshold", `{"percent":7.875}`).status() == 200
    expect ann.get(path).json_at("owners.1.must_disclose") == "true"
    expect rex.put("/threshold", `{"percent":7.8751}`).status() == 200
    expect ann.get(path).json_at("owners.1.must_disclose") == "false"
  })
}

test "owners and blocs that tie are in the order that the people were entered" {
  with_server(() => {
    ann = new_account("analyst")
    class = add_class(ann, add_company(ann, "Acme"), 10)
    people = ["Mia", "Zed", "Abe", "Kit"].map(name => add_person(ann, name))
    for (at, shares) in [(2, 2), (0, 2), (3, 4), (1, 2)] {
      give(ann, class, "person", people[at], shares)
    }

    // This moves her row to the end of its table.
    expect ann.patch("/people/{people[0]}", named("Mina")).status() == 200
    for (route, list) in [("owners", "owners"), ("control", "blocs")] {
      report = ann.get("/companies/1/{route}")
      expect rows_at(report, list, ["person.name"]) == ["Kit", "Mina", "Zed", "Abe"]
    }
  })
}

test "each gap says where it is and why, and votes alone make nobody an owner" {
  with_server(() => {
    ann = new_account("analyst")
    (acme, shell, ring) =
      (add_company(ann, "Acme"), add_company(ann, "Shell"), add_company(ann, "Ring"))
    class = add_class(ann, acme, 10)
    give(ann, class, "company", shell, 3)
    give(ann, class, "company", ring, 5)
    give(ann, add_class(ann, ring, 7), "company", ring, 7)
    give(ann, add_class(ann, shell, 1, capital: 0), "person", add_person(ann, "Pia"), 1)

    report = ann.get("/companies/{acme}/owners")
    expect report.json_at("owners") == "[]" and report.text_at("unexplained.fraction") == "1/1"
    expect rows_at(report, "gaps", ["company.name", "reason", "stake.fraction"])
      == ["Ring closed_loop 1/2", "Shell no_capital 3/10", "Acme unrecorded_holders 1/5"]
  })
}

test "a report that races changes shows the register as it once was" {
  with_server(() => {
    (ann, bo) = (new_account("analyst"), new_account("analyst"))
    (acme, parent) = (add_company(ann, "Acme"), add_company(ann, "Parent"))
    class = add_class(ann, acme, 10)
    give(ann, add_class(ann, parent, 1), "person", add_person(ann, "Pia"), 1)
    _ = simulate(only: [], () => tasks.map_index(2, i => {
      if i == 0 {
        expect bo.patch("/share-classes/{class}", `{"issued":40}`).status() == 200
        give(bo, class, "company", parent, 30)
      } else {
        for _ in 0..3 {
          expect ann.get("/companies/{acme}/owners").text_at("unexplained.fraction") is "1/1"
            | "1/4"
        }
      }

      i
    }))
  })
}

test "an owner's chains run down to the customer, and the rest of the stake is shown" {
  with_server(() => {
    ann = new_account("analyst")
    path = "/companies/{enter_dual_class_group(ann)}/owners"
    report = ann.get(path)
    expect report.int_at("owners.1.chains.size") == 2
    expect report.text_at("owners.1.chains.0.stake.fraction") == "51/800"
    expect report.json_at("owners.1.chains.0.links.0")
      == `{"company":{"id":1,"name":"Parent"},"share":"51/100"}`
    expect report.json_at("owners.1.chains.0.links.1")
      == `{"company":{"id":2,"name":"Acme"},"share":"1/8"}`
    expect report.text_at("owners.1.other_chains.fraction") == "0/1"

    expect ann.get("{path}?chains=1").text_at("owners.1.other_chains.fraction") == "3/200"
    expect ann.get("{path}?chains=0").text_at("owners.1.other_chains.fraction") == "63/800"
    expect ann.get("{path}?chains=101").status() == 400
  })
}

test "trips round a loop don't crowd out a real chain" {
  with_server(() => {
    ann = new_account("analyst")
    holdings = [
      ("Pia", "Acme", 490),
      ("Birch", "Acme", 500),
      ("Cedar", "Acme", 10),
      ("Acme", "Birch", 80),
      ("Quinn", "Birch", 20),
      ("Pia", "Cedar", 100),
    ]
    acme = enter_group(ann, ["Acme", "Birch", "Cedar"], holdings, issued: [1000])
    expect chains_shown(ann.get("{acme}/owners"))
      == ["5/6 = 49/100 (Acme) + 1/100 (Cedar, Acme) + 1/3", "1/6 = 1/10 (Birch, Acme) + 1/15"]
  })
}

test "a chain may go part of the way round a loop, from either side" {
  with_server(() => {
    ann = new_account("analyst")
    holdings = [
      ("Birch", "Acme", 60),
      ("Cedar", "Acme", 40),
      ("Cedar", "Birch", 50),
      ("Birch", "Cedar", 50),
      ("Pia", "Birch", 50),
      ("Quinn", "Cedar", 50),
    ]
    acme = enter_group(ann, ["Acme", "Birch", "Cedar"], holdings)
    expect chains_shown(ann.get("{acme}/owners")) == [
      "8/15 = 3/10 (Birch, Acme) + 1/10 (Birch, Cedar, Acme) + 2/15",
      "7/15 = 1/5 (Cedar, Acme) + 3/20 (Cedar, Birch, Acme) + 7/60",
    ]
  })
}
