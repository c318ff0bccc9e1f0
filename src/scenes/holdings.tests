// Entering and correcting holdings, which never exceed the shares issued.
import tasks
import server/test_db
import /src/main { with_server }
import ./helpers/clients { add_class, add_company, add_person, hold, new_account }

with main

fn shares_held() -> Int {
  test_db.rows("select coalesce(sum(shares), 0) from holding")[0][0]?.to_int()
    else panic("a sum is a number")
}

test "holdings may reach the shares issued, and no change takes them past it" {
  with_server(() => {
    ann = new_account("analyst")
    acme = add_company(ann, "Acme")
    (class, pia) = (add_class(ann, acme, 100), add_person(ann, "Pia"))
    path = "/holdings/{hold(ann, class, "person", pia, 60).int_at("id")}"

    refused = hold(ann, class, "company", acme, 41)
    expect refused.status() == 409 and refused.contains("exceed the shares issued")
    expect hold(ann, class, "company", acme, 40).status() == 201
    expect ann.patch(path, `{"shares":61}`).status() == 409
    expect ann.patch("/share-classes/{class}", `{"issued":99}`).status() == 409
    expect shares_held() == 100

    expect ann.patch(path, `{"shares":59}`).status() == 200
    expect ann.patch("/share-classes/{class}", `{"issued":99}`).status() == 200
    expect ann.get(path).int_at("shares") == 59 and ann.get(path).int_at("holder.person") == pia
    expect ann.get("/share-classes/{class}/holdings").int_at("items.1.holder.company") == acme
  })
}

test "analysts who enter holdings at once can't exceed the shares issued" {
  with_server(() => {
    analysts = List.filled_by(4, _ => new_account("analyst"))
    class = add_class(analysts[0], add_company(analysts[0], "Acme"), 100)
    holders = analysts.map(analyst => add_person(analyst, "Pia"))
    statuses = tasks.map_index(4, i => hold(analysts[i], class, "person", holders[i], 40).status())
    expect statuses.sorted() == [201, 201, 409, 409] and shares_held() == 80
  })
}

test "a holding and a cut in the shares issued can't both win a race" {
  with_server(() => {
    (ann, bo) = (new_account("analyst"), new_account("analyst"))
    (class, pia) = (add_class(ann, add_company(ann, "Acme"), 100), add_person(ann, "Pia"))
    statuses = tasks.map_index(2, i => {
      if i == 0 { return hold(ann, class, "person", pia, 80).status() }
      bo.patch("/share-classes/{class}", `{"issued":50}`).status()
    })

    expect statuses == [201, 409] or statuses == [409, 200]
  })
}

test "two holdings can't both be raised into the last shares" {
  with_server(() => {
    analysts = List.filled_by(2, _ => new_account("analyst"))
    class = add_class(analysts[0], add_company(analysts[0], "Acme"), 100)
    ids = analysts.map(
      analyst => hold(analyst, class, "person", add_person(analyst, "Pia"), 40).int_at("id")
    )
    statuses = simulate(only: [], () => tasks.map_index(2, i => {
      analysts[i].patch("/holdings/{ids[i]}", `{"shares":60}`).status()
    }))

    expect statuses.sorted() == [200, 409] and shares_held() == 100
  })
}

test "a holding needs a known holder, who appears once in its class" {
  with_server(() => {
    ann = new_account("analyst")
    (class, pia) = (add_class(ann, add_company(ann, "Acme"), 100), add_person(ann, "Pia"))
    expect hold(ann, class, "person", 99, 1).status() == 400
    expect hold(ann, class, "company", 99, 1).status() == 400
    expect hold(ann, class, "person", pia, 0).status() == 400
    expect hold(ann, 99, "person", pia, 1).status() == 404
    expect hold(ann, class, "person", pia, 1).status() == 201
    expect hold(ann, class, "person", pia, 1).status() == 409
  })
}

test "a holder or a class can't be deleted before its holdings" {
  with_server(() => {
    ann = new_account("analyst")
    class = add_class(ann, add_company(ann, "Acme"), 100)
    (pia, parent) = (add_person(ann, "Pia"), add_company(ann, "Parent"))
    held = [hold(ann, class, "person", pia, 1), hold(ann, class, "company", parent, 1)]
    paths = ["/people/{pia}", "/companies/{parent}", "/share-classes/{class}"]
    for path in paths { expect ann.delete(path).status() == 409 }
    for reply in held {
      expect ann.delete("/holdings/{reply.int_at("id")}").status() == 204
    }

    for path in paths { expect ann.delete(path).status() == 204 }
  })
}

test "a retry doesn't enter a holding twice, even if a reply is lost" {
  with_server(() => {
    ann = new_account("analyst")
    (class, pia) = (add_class(ann, add_company(ann, "Acme"), 100), add_person(ann, "Pia"))
    retrying = ann.with_header("idempotency-key", "k")
    _ = simulate(only: [:lost_reply], () => hold(retrying, class, "person", pia, 30))
    expect hold(retrying, class, "person", pia, 30).status() == 201 and shares_held() == 30
  })
}
