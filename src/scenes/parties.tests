// Adding, listing, renaming and deleting companies and people.
import server/scenarios { anonymous }
import /src/main { with_server }
import ./helpers/clients { admin, named, new_account }

with main

test "only an analyst adds a company" {
  with_server(() => {
    added = new_account("analyst").post("/companies", named("Acme"))
    expect added.status() == 201 and added.text_at("name") == "Acme"
    expect new_account("reviewer").post("/companies", named("Acme")).status() == 403
    expect admin().post("/companies", named("Acme")).status() == 403
    expect anonymous().post("/companies", named("Acme")).status() == 401
  })
}

test "companies and people can be found, renamed and deleted" {
  with_server(() => {
    (ann, rex) = (new_account("analyst"), new_account("reviewer"))
    for list in ["/companies", "/people"] {
      ids = ["Ash", "Birch", "100% Ash"].map(name => ann.post(list, named(name)).int_at("id"))
      expect rex.get("{list}?name=ash").int_at("items.size") == 2
      expect rex.get("{list}?name=%25").int_at("items.size") == 1

      next = rex.get("{list}?limit=2").text_at("next")
      expect rex.get("{list}?after={next}").text_at("items.0.name") == "100% Ash"

      path = "{list}/{ids[1]}"
      expect ann.patch(path, named("Beech")).status() == 200
      expect rex.get(path).text_at("name") == "Beech"
      expect ann.delete(path).status() == 204
      expect ann.get(path).status() == 404 and ann.delete(path).status() == 404
      expect ann.patch(path, named("Elm")).status() == 404
      expect rex.get(list).int_at("items.size") == 2
    }
  })
}

test "an idempotency key stands for one request of one account" {
  with_server(() => {
    ann = new_account("analyst").with_header("idempotency-key", "k")
    bo = new_account("analyst").with_header("idempotency-key", "k")
    replies = [ann, ann, bo].map(analyst => analyst.post("/companies", named("Acme")))
    expect replies.map(reply => (reply.status(), reply.int_at("id")))
      == [(201, 1), (201, 1), (201, 2)]

    reused = ann.post("/companies", named("Birch"))
    expect reused.status() == 409 and reused.text_at("code") == "key_reused"
  })
}
