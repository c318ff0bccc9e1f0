// Entering and correcting share classes. Their names are tested in names.tests.
import tasks
import /src/main { with_server }
import ./helpers/clients { add_class, add_company, new_account }

with main

test "a share carries one vote and one unit of capital unless its class says otherwise" {
  with_server(() => {
    ann = new_account("analyst")
    classes = "/companies/{add_company(ann, "Acme")}/share-classes"
    added = ann.post(classes, `{"name":"A","issued":100}`)
    expect added.int_at("votes_per_share") == 1 and added.int_at("capital_per_share") == 1

    path = "/share-classes/{added.int_at("id")}"
    expect ann.patch(path, `{"votes_per_share":10}`).int_at("issued") == 100
    expect ann.patch(path, `{"issued":200}`).int_at("votes_per_share") == 10
    expect ann.patch(path, `{}`).body == ann.get(path).body
    expect ann.get(classes).int_at("items.0.issued") == 200
  })
}

test "a share class needs a company, a name of its own and numbers in range" {
  with_server(() => {
    ann = new_account("analyst")
    acme = add_company(ann, "Acme")
    classes = "/companies/{acme}/share-classes"
    path = "/share-classes/{add_class(ann, acme, 100, name: "A")}"
    for body in [
      `{"name":null,"issued":1}`,
      `{"name":"B","issued":null}`,
      `{"name":"B","issued":0}`,
      `{"name":"B","issued":1.5}`,
      `{"name":"B","issued":1000000000000001}`,
      `{"name":"B","issued":1,"votes_per_share":-1}`,
      `{"name":"B","issued":1,"capital_per_share":1000001}`,
      `{"name":"B","issued":1,"company_id":1}`,
    ] {
      expect ann.post(classes, body).status() == 400 and ann.patch(path, body).status() == 400
    }

    expect ann.post(classes, `{"name":"A","issued":1}`).status() == 409
    expect ann.post("/companies/99/share-classes", `{"name":"A","issued":1}`).status() == 404
    expect ann.get("/companies/99/share-classes").status() == 404
  })
}

test "analysts who correct different terms at once both have their way" {
  with_server(() => {
    analysts = List.filled_by(2, _ => new_account("analyst"))
    path = "/share-classes/{add_class(analysts[0], add_company(analysts[0], "Acme"), 100)}"
    changes = [`{"issued":200}`, `{"votes_per_share":10}`]
    statuses = simulate(
      only: [],
      () => tasks.map_index(2, i => analysts[i].patch(path, changes[i]).status()),
    )
    saved = analysts[0].get(path)
    expect statuses == [200, 200]
    expect saved.int_at("issued") == 200 and saved.int_at("votes_per_share") == 10
  })
}

test "a company can't be deleted before its share classes" {
  with_server(() => {
    ann = new_account("analyst")
    acme = add_company(ann, "Acme")
    class = add_class(ann, acme, 100)
    expect ann.delete("/companies/{acme}").status() == 409
    expect ann.delete("/share-classes/{class}").status() == 204
    expect ann.delete("/companies/{acme}").status() == 204
  })
}
