// The report on who must be disclosed, and who still might be.
import /src/main { with_server }
import ./helpers/clients { add_class, add_company, add_person, as_listed, give, new_account }
import ./helpers/groups { enter_group }
import ./helpers/replies { doubts, entries_at, excused_vote_gaps, gaps_at, vote_gaps }

with main

test "someone who controls the customer through layers of 51% is disclosed" {
  with_server(() => {
    ann = new_account("analyst")
    holdings = [
      ("Birch", "Acme", 51),
      ("Quinn", "Acme", 49),
      ("Cedar", "Birch", 51),
      ("Pia", "Cedar", 51),
    ]
    acme = enter_group(ann, ["Acme", "Birch", "Cedar"], holdings)
    report = ann.get("{acme}/disclosure")
    expect report.body.starts_with(
      `{"company":{"id":1,"name":"Acme"},"threshold_percent":25.0000,"total_votes":"100",`
    )
    expect report.json_at("disclose.0")
      == `{"person":{"id":1,"name":"Quinn"},`
        + `"stake":{"fraction":"49/100","percent":49.0000},"votes":"49","reasons":["stake","votes"]}`
    expect entries_at(report, "disclose")
      == ["Quinn 49/100 49: stake votes", "Pia 132651/1000000 51: votes control"]
    expect report.text_at("open.fraction") == "377349/1000000"
    expect report.json_at("vote_gaps") == `[{"id":2,"name":"Birch"},{"id":3,"name":"Cedar"}]`
    expect doubts(report) == ["unknown: stake"]
    expect ann.get("{acme}/owners").json_at("owners.1.must_disclose") == "false"
    expect ann.get("/companies/99/disclosure").status() == 404
  })
}

test "someone is possible if a gap would take them exactly to the threshold" {
  with_server(() => {
    (ann, rex) = (new_account("analyst"), new_account("reviewer"))
    holdings = [
      ("Quinn", "Acme", 70),
      ("Pia", "Acme", 15),
      ("Rae", "Acme", 5),
      ("Birch", "Acme", 10),
    ]
    acme = enter_group(ann, ["Acme", "Birch"], holdings)
    expect ann.delete("/share-classes/2").status() == 204
    first = ann.get("{acme}/disclosure")
    expect doubts(first) == ["Pia 3/20 15: stake votes"]

    expect rex.put("/threshold", `{"percent":25.0001}`).status() == 200
    second = ann.get("{acme}/disclosure")
    expect doubts(second) == []
    for report in [first, second] {
      expect entries_at(report, "disclose") == ["Quinn 7/10 70: stake votes control"]
      expect report.text_at("open.fraction") == "1/10" and vote_gaps(report) == ["Birch"]
    }
  })
}

test "an exemption excuses only what's missing at its own company" {
  with_server(() => {
    (ann, rex) = (new_account("analyst"), new_account("reviewer"))
    holdings = [
      ("Birch", "Acme", 80),
      ("Pia", "Acme", 20),
      ("Quinn", "Birch", 40),
      ("Cedar", "Birch", 5),
    ]
    acme = enter_group(ann, ["Acme", "Birch", "Cedar"], holdings)
    expect ann.delete("/share-classes/3").status() == 204
    others = ["owners", "control"].map(route => ann.get("{acme}/{route}").body)
    first = ann.get("{acme}/disclosure")
    expect entries_at(first, "disclose") == ["Quinn 8/25 0: stake"]
    expect gaps_at(first, "excused") == ["0/1"]
    expect gaps_at(first, "open")
      == ["12/25", "Birch unrecorded_holders 11/25", "Cedar no_capital 1/25"]
    expect doubts(first) == ["Pia 1/5 20: stake votes control", "unknown: stake votes control"]

    expect rex.put("/companies/2/exemption", as_listed).status() == 200
    report = ann.get("{acme}/disclosure")
    expect report.json_at("disclose") == first.json_at("disclose")
    expect gaps_at(report, "excused") == ["11/25", "Birch unrecorded_holders 11/25"]
    expect gaps_at(report, "open") == ["1/25", "Cedar no_capital 1/25"]
    expect vote_gaps(report) == ["Cedar"] and doubts(report) == []
    expect ["owners", "control"].map(route => ann.get("{acme}/{route}").body) == others

    expect rex.delete("/companies/2/exemption").status() == 204
    expect ann.get("{acme}/disclosure").body == first.body
  })
}

test "an exempt company is shown for its votes too, until none are missing" {
  with_server(() => {
    (ann, rex) = (new_account("analyst"), new_account("reviewer"))
    holdings = [("Birch", "Acme", 80), ("Pia", "Acme", 20), ("Quinn", "Birch", 10)]
    acme = enter_group(ann, ["Acme", "Birch"], holdings)
    expect rex.put("/companies/2/exemption", as_listed).status() == 200
    first = ann.get("{acme}/disclosure")
    expect gaps_at(first, "excused") == ["18/25", "Birch unrecorded_holders 18/25"]
    expect excused_vote_gaps(first) == ["Birch"]

    expect ann.patch("/holdings/3", `{"shares":100}`).status() == 200
    report = ann.get("{acme}/disclosure")
    expect gaps_at(report, "excused") == ["0/1"] and excused_vote_gaps(report) == []
  })
}

test "a single vote that carries no capital decides an enquiry" {
  with_server(() => {
    ann = new_account("analyst")
    acme = add_company(ann, "Acme")
    silent = add_class(ann, acme, 100, votes: 0)
    five = ["Mia", "Zed", "Abe", "Kit", "Bo"]
    for name in five { give(ann, silent, "person", add_person(ann, name), 20) }
    golden = add_class(ann, acme, 1, name: "Golden", capital: 0)
    first = ann.get("/companies/{acme}/disclosure")
    expect entries_at(first, "disclose") == [] and gaps_at(first, "open") == ["0/1"]
    expect vote_gaps(first) == ["Acme"]
    expect doubts(first)
      == five.map(name => "{name} 1/5 0: votes control") + ["unknown: votes control"]

    give(ann, golden, "person", add_person(ann, "Pia"), 1)
    report = ann.get("/companies/{acme}/disclosure")
    expect entries_at(report, "disclose") == ["Pia 0/1 1: votes control"] and doubts(report) == []
  })
}

test "a parent's last share can carry all of its votes" {
  with_server(() => {
    ann = new_account("analyst")
    holdings = [
      ("Quinn", "Acme", 70),
      ("Birch", "Acme", 30),
      ("Pia", "Birch", 50),
      ("Rae", "Birch", 49),
    ]
    acme = enter_group(ann, ["Acme", "Birch"], holdings)
    report = ann.get("{acme}/disclosure")
    expect entries_at(report, "disclose") == ["Quinn 7/10 70: stake votes control"]
    expect report.text_at("open.fraction") == "3/1000" and doubts(report) == ["Pia 3/20 0: votes"]

    expect ann.patch("/holdings/4", `{"shares":50}`).status() == 200
    expect doubts(ann.get("{acme}/disclosure")) == []
  })
}

test "vote gaps are in the order of entry, and need a chain of voting shares" {
  with_server(() => {
    ann = new_account("analyst")
    (silent, parent) = (add_company(ann, "Silent"), add_company(ann, "Parent"))
    acme = add_company(ann, "Acme")
    give(ann, add_class(ann, acme, 100), "company", parent, 10)
    give(ann, add_class(ann, acme, 100, name: "Preferred", votes: 0), "company", silent, 100)
    expect vote_gaps(ann.get("/companies/{acme}/disclosure")) == ["Parent", "Acme"]
  })
}

test "a share with no votes and no capital is enough to be named as possible" {
  with_server(() => {
    ann = new_account("analyst")
    class = add_class(ann, add_company(ann, "Acme"), 1, votes: 0, capital: 0)
    give(ann, class, "person", add_person(ann, "Pia"), 1)
    _ = add_person(ann, "Quinn")
    expect doubts(ann.get("/companies/1/disclosure"))
      == ["Pia 0/1 0: stake control", "unknown: stake control"]
  })
}

test "a closed loop is open, though none of its votes are missing" {
  with_server(() => {
    (ann, rex) = (new_account("analyst"), new_account("reviewer"))
    holdings = [
      ("Acme", "Acme", 20),
      ("Pia", "Acme", 44),
      ("Quinn", "Acme", 20),
      ("Rae", "Acme", 8),
      ("Birch", "Acme", 8),
      ("Birch", "Cedar", 100),
      ("Cedar", "Birch", 100),
    ]
    acme = enter_group(ann, ["Acme", "Birch", "Cedar"], holdings)
    report = ann.get("{acme}/disclosure")
    expect report.text_at("total_votes") == "80"
    expect entries_at(report, "disclose")
      == ["Pia 11/20 44: stake votes control", "Quinn 1/4 20: stake votes"]
    expect gaps_at(report, "open") == ["1/10", "Birch closed_loop 1/10"]
    expect vote_gaps(report) == [] and doubts(report) == []

    expect rex.put("/threshold", `{"percent":20}`).status() == 200
    expect doubts(ann.get("{acme}/disclosure")) == ["Rae 1/10 8: stake"]
  })
}

test "a closed loop is only excused by the exemption of the company where the stake enters it" {
  with_server(() => {
    (ann, rex) = (new_account("analyst"), new_account("reviewer"))
    holdings = [
      ("Birch", "Acme", 90),
      ("Pia", "Acme", 10),
      ("Cedar", "Birch", 100),
      ("Birch", "Cedar", 100),
    ]
    acme = enter_group(ann, ["Acme", "Birch", "Cedar"], holdings)
    first = ann.get("{acme}/disclosure")
    expect entries_at(first, "disclose") == []
    expect gaps_at(first, "open") == ["9/10", "Birch closed_loop 9/10"]
    expect doubts(first) == ["Pia 1/10 10: stake", "unknown: stake"]

    expect rex.put("/companies/3/exemption", as_listed).status() == 200
    expect ann.get("{acme}/disclosure").body == first.body

    expect rex.delete("/companies/3/exemption").status() == 204
    expect rex.put("/companies/2/exemption", as_listed).status() == 200
    report = ann.get("{acme}/disclosure")
    expect gaps_at(report, "excused") == ["9/10", "Birch closed_loop 9/10"]
    expect gaps_at(report, "open") == ["0/1"] and doubts(report) == []
  })
}
