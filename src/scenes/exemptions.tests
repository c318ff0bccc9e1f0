// Setting and ending exemptions. What they do to a report is tested in disclosure.tests.
import tasks
import server/scenarios
import /src/main { with_server }
import ./helpers/clients { add_company, admin, as_listed, as_state_owned, new_account }

with main

test "only a reviewer sets, replaces or ends an exemption" {
  with_server(() => {
    (ann, rex, roy) = (new_account("analyst"), new_account("reviewer"), new_account("reviewer"))
    path = "/companies/{add_company(ann, "Acme")}/exemption"
    other = "/companies/{add_company(ann, "Birch")}/exemption"
    expect rex.put(other, as_listed).status() == 200
    expect ann.get(path).status() == 404 and rex.delete(path).status() == 404

    first = rex.put(path, as_listed)
    expect first.status() == 200
    expect first.body.starts_with(`{"reason":"listed","set_by":3,"set_at":"2027-03-01`)
    for refused in [ann, admin()] {
      expect refused.put(path, as_state_owned).status() == 403
      expect refused.delete(path).status() == 403
    }

    for body in [`{"reason":"charity"}`, `{"reason":null}`, `{}`] {
      expect rex.put(path, body).status() == 400
    }

    expect ann.get(path).body == first.body

    scenarios.wait(24h)
    expect roy.put(path, as_state_owned).status() == 200
    expect ann.get(path).body.starts_with(`{"reason":"state_owned","set_by":4,"set_at":"2027-03-02`)
    expect rex.delete(path).status() == 204 and ann.get(path).status() == 404
    expect ann.get(other).text_at("reason") == "listed"
  })
}

test "an exemption needs a company, and doesn't stop its deletion" {
  with_server(() => {
    (ann, rex) = (new_account("analyst"), new_account("reviewer"))
    acme = "/companies/{add_company(ann, "Acme")}"
    expect rex.put("{acme}/exemption", as_listed).status() == 200
    expect ann.delete(acme).status() == 204
    expect ann.get("{acme}/exemption").status() == 404
    expect rex.put("{acme}/exemption", as_listed).status() == 404
  })
}

test "reviewers who exempt a company at once leave one's exemption, whole" {
  with_server(() => {
    reviewers = List.filled_by(2, _ => new_account("reviewer"))
    path = "/companies/{add_company(new_account("analyst"), "Acme")}/exemption"
    bodies = [as_listed, as_state_owned]
    replies = simulate(only: [], () => tasks.map_index(2, i => reviewers[i].put(path, bodies[i])))
    kept = admin().get(path)
    expect replies.all(reply => reply.status() == 200)
    expect replies.count(reply => reply.body == kept.body) == 1
  })
}
