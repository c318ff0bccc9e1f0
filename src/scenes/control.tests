// The report on who controls a company.
import server/scenarios { Reply }
import /src/main { with_server }
import ./helpers/clients { new_account }
import ./helpers/groups { enter_dual_class_group, enter_group }
import ./helpers/replies { chains_shown, rows_at, texts_at }

with main

fn vote_counts(report: Reply) -> List<Text> {
  texts_at(report, "", ["total_votes", "treasury_votes", "unattributed_votes"])
}

test "the control report names the controller, and the votes that were pooled" {
  with_server(() => {
    ann = new_account("analyst")
    report = ann.get("/companies/{enter_dual_class_group(ann)}/control")
    expect report.text_at("controller.name") == "Pia" and report.text_at("total_votes") == "200"
    expect report.json_at("blocs") == `[{"person":{"id":2,"name":"Pia"},"votes":"110"}]`
    expect report.text_at("unattributed_votes") == "90"
    expect report.int_at("steps.size") == 2 and report.text_at("steps.0.company.name") == "Parent"
    expect report.text_at("steps.1.own_votes") == "60"
    expect report.json_at("steps.1.through")
      == `[{"company":{"id":1,"name":"Parent"},"votes":"50"}]`
  })
}

test "control ends as soon as a majority further up does" {
  with_server(() => {
    ann = new_account("analyst")
    acme = enter_dual_class_group(ann)
    expect ann.patch("/holdings/4", `{"shares":50}`).status() == 200
    report = ann.get("/companies/{acme}/control")
    expect report.json_at("controller") == "null" and report.json_at("steps") == "[]"
    expect report.text_at("blocs.0.votes") == "60" and report.text_at("unattributed_votes") == "140"
    expect ann.get("/companies/99/control").status() == 404
  })
}

test "shares that a company holds in itself don't vote, and no stake changes" {
  with_server(() => {
    ann = new_account("analyst")
    acme =
      enter_group(ann, ["Acme"], [("Acme", "Acme", 40), ("Pia", "Acme", 35), ("Quinn", "Acme", 25)])
    report = ann.get("{acme}/control")
    expect report.json_at("controller") == `{"id":1,"name":"Pia"}`
    expect vote_counts(report) == ["60", "40", "0"] and report.json_at("treasury_votes") == `"40"`
    expect texts_at(report, "blocs.", ["0.votes", "1.votes"]) == ["35", "25"]
    expect chains_shown(ann.get("{acme}/owners"))
      == ["7/12 = 7/20 (Acme) + 7/30", "5/12 = 1/4 (Acme) + 1/6"]
  })
}

test "unrecorded shares and a subsidiary's still count, and no votes give no controller" {
  with_server(() => {
    ann = new_account("analyst")
    acme =
      enter_group(ann, ["Acme"], [("Acme", "Acme", 40), ("Pia", "Acme", 30), ("Quinn", "Acme", 20)])
    birch = enter_group(ann, ["Birch"], [("Birch", "Birch", 100)])
    cedar = enter_group(
      ann,
      ["Cedar", "Dale"],
      [("Dale", "Cedar", 40), ("Pia", "Cedar", 35), ("Quinn", "Cedar", 25), ("Cedar", "Dale", 100)],
    )
    reports = [acme, birch, cedar].map(path => ann.get("{path}/control"))
    for report in reports { expect report.json_at("controller") == "null" }
    expect vote_counts(reports[0]) == ["60", "40", "10"]
    expect vote_counts(reports[1]) == ["0", "100", "0"]
    expect vote_counts(reports[2]) == ["100", "0", "40"]
  })
}

test "a parent's own shares don't vote either" {
  with_server(() => {
    ann = new_account("analyst")
    acme = enter_group(
      ann,
      ["Acme", "Birch"],
      [("Birch", "Acme", 60), ("Birch", "Birch", 50), ("Pia", "Birch", 26), ("Quinn", "Birch", 24)],
    )
    report = ann.get("{acme}/control")
    expect report.json_at("controller") == `{"id":1,"name":"Pia"}`
      and report.int_at("steps.size") == 2
    fields = ["company.name", "pooled_votes", "total_votes", "treasury_votes"]
    expect texts_at(report, "steps.0.", fields) == ["Birch", "26", "50", "50"]
    expect texts_at(report, "steps.1.", fields) == ["Acme", "60", "100", "0"]
  })
}

test "a bloc has every controlled company's votes, and the steps only those that made a majority" {
  with_server(() => {
    ann = new_account("analyst")
    holdings = [
      ("Birch", "Acme", 30),
      ("Cedar", "Acme", 30),
      ("Pia", "Acme", 25),
      ("Pia", "Birch", 100),
      ("Birch", "Cedar", 100),
    ]
    report = ann.get("{enter_group(ann, ["Acme", "Birch", "Cedar"], holdings)}/control")
    expect report.text_at("controller.name") == "Pia"
    expect rows_at(report, "blocs", ["person.name", "votes"]) == ["Pia 85"]
    expect report.text_at("unattributed_votes") == "15"
    expect rows_at(report, "steps", ["company.name", "own_votes", "pooled_votes"])
      == ["Birch 100 100", "Acme 25 55"]
    expect rows_at(report, "steps.1.through", ["company.name", "votes"]) == ["Birch 30"]
  })
}
