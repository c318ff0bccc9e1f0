// Accounts, their tokens, and what each role may do.
import server/access_test { Customer }
import server/scenarios { anonymous }
import /src/main { with_server }
import ./helpers/clients {
  add_class, add_company, add_person, admin, as_listed, give, named, new_account, sign_off,
  with_token,
}
import ./helpers/groups { enter_dual_class_group }

with main

fn set_up_team(name: Str) -> Customer {
  (ann, rex) = (new_account("analyst"), new_account("reviewer"))
  company = add_company(ann, name)
  class = add_class(ann, company, 100, name)
  holders = [add_person(ann, name), add_person(ann, name)]
  give(ann, class, "person", holders[0], 60)
  give(ann, class, "person", holders[1], 25)
  _ = ann.patch("/share-classes/{class}", `{"issued":100}`)
  _ = rex.put("/threshold", `{"percent":20}`)
  _ = rex.put("/companies/{company}/exemption", as_listed)
  expect sign_off(rex, "/companies/{company}", holders, name).status() == 201

  // These can be deleted, since nothing refers to them.
  _ = (add_company(ann, name), add_person(ann, name), add_class(ann, company, 1))
  Customer {
    people: [ann, rex],
    staff: [admin()],
    staff_only: ["/accounts/*"],
    refused: [
      (ann, "PUT /threshold"),
      (ann, "PUT DELETE /companies/:id/exemption"),
      (ann, "POST /companies/:id/sign-offs"),
      (
        rex,
        "POST PUT PATCH DELETE /* except /threshold /companies/:id/exemption /companies/:id/sign-offs",
      ),
      (admin(), "POST PUT PATCH DELETE /* except /accounts/*"),
    ],
  }
}

test "only an admin hands out tokens, and a new token ends the last one" {
  with_server(() => {
    ann = new_account("analyst")
    expect ann.post("/accounts", `{"name":"Eve","role":"reviewer"}`).status() == 403
    expect ann.post("/accounts/2/token", "").status() == 403
    expect admin().post("/accounts/2/token", "").status() == 201
    expect ann.post("/companies", named("Acme")).status() == 401
  })
}

test "a token that's asked for twice with one key is replaced the second time" {
  with_server(() => {
    _ = new_account("analyst")
    retrying = admin().with_header("idempotency-key", "k")
    replies = List.filled_by(2, _ => retrying.post("/accounts/2/token", ""))
    expect replies.map(reply => reply.status()) == [201, 201]
    holders = replies.map(reply => with_token("ann", reply.text_at("token")))
    expect holders.map(holder => holder.get("/companies").status()) == [401, 200]
  })
}

test "a second admin has only an admin's duties, and there are no other roles" {
  with_server(() => {
    second = new_account("admin")
    expect second.post("/accounts", `{"name":"Ann","role":"analyst"}`).status() == 201
    expect second.post("/companies", named("Acme")).status() == 403
    expect second.put("/threshold", `{"percent":10}`).status() == 403
    expect second.post("/accounts", `{"name":"Eve","role":"owner"}`).status() == 400
  })
}

test "an admin can find an account and revoke its token" {
  with_server(() => {
    ann = new_account("analyst")
    expect admin().get("/accounts").json_at("items.1")
      == `{"id":2,"name":"analyst","role":"analyst"}`
    expect ann.get("/companies").status() == 200
    expect admin().delete("/accounts/2/token").status() == 204
    expect ann.get("/companies").status() == 401
  })
}

test "a token is one account's, and the admin's setting outlasts its stored token" {
  with_server(() => {
    (ann, rex) = (new_account("analyst"), new_account("reviewer"))
    expect admin().post("/accounts/2/token", "").status() == 201
    expect admin().post("/accounts/1/token", "").status() == 201
    expect admin().delete("/accounts/1/token").status() == 204
    expect ann.get("/threshold").status() == 401
    expect rex.get("/threshold").status() == 200 and admin().get("/accounts").status() == 200
  })
}

// This finds each route by itself, so it covers those that are added later.
test "each route keeps the roles to their duties" {
  set_time_limit(5m)
  access_test.run(with_server, set_up_team, [:shared("/*")])
}

test "a stranger can't read anything" {
  with_server(() => {
    _ = enter_dual_class_group(new_account("analyst"))
    rex = new_account("reviewer")
    _ = rex.put("/companies/1/exemption", as_listed)
    _ = sign_off(rex, "/companies/1", [1, 2])
    for path in [
      "/accounts", "/threshold", "/people", "/people/1", "/companies", "/companies/1",
      "/companies/1/owners", "/companies/1/control", "/companies/1/share-classes",
      "/share-classes/1", "/share-classes/1/holdings", "/holdings/1", "/companies/1/exemption",
      "/companies/1/disclosure", "/companies/1/sign-offs", "/sign-offs/1", "/sign-offs/1/changes",
    ] {
      expect admin().get(path).status() == 200 and anonymous().get(path).status() == 401
    }
  })
}
