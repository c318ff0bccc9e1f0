// Helpers that call the server's routes from a test.
import json
import server/scenarios { Reply, TestClient, as_user }
import /src/main { admin_token }

pub fn with_token(name: Str, token: Str) -> TestClient {
  as_user(name).with_header("authorization", "Bearer {token}")
}

pub fn admin() -> TestClient { with_token("admin", admin_token) }

pub fn new_account(role: Str) -> TestClient {
  body = json.object().put("name", role).put("role", role).finish()
  id = admin().post("/accounts", body).int_at("id")
  with_token("{role}{id}", admin().post("/accounts/{id}/token", "").text_at("token"))
}

pub fn named(name: Str) -> Text { json.object().put("name", name).finish() }

pub fn add_company(analyst: TestClient, name: Str) -> Int {
  analyst.post("/companies", named(name)).int_at("id")
}

pub fn try_class(
  analyst: TestClient,
  company: Int,
  name: Str,
  issued: Int = 100,
  votes: Int = 1,
  capital: Int = 1,
) -> Reply {
  body = json.object()
    .put("name", name)
    .put("issued", issued)
    .put("votes_per_share", votes)
    .put("capital_per_share", capital)
  analyst.post("/companies/{company}/share-classes", body.finish())
}

// Enters a class that has to be accepted, and returns its id.
pub fn add_class(
  analyst: TestClient,
  company: Int,
  issued: Int,
  name: Str = "Ordinary",
  votes: Int = 1,
  capital: Int = 1,
) -> Int {
  try_class(analyst, company, name, issued, votes, capital).int_at("id")
}

pub fn add_person(analyst: TestClient, name: Str) -> Int {
  analyst.post("/people", named(name)).int_at("id")
}

// `kind` is "person" or "company".
pub fn hold(analyst: TestClient, class: Int, kind: Str, holder: Int, shares: Int) -> Reply {
  body = json.object().object("holder", json.object().put(kind, holder)).put("shares", shares)
  analyst.post("/share-classes/{class}/holdings", body.finish())
}

// Enters a holding that has to be accepted.
pub fn give(analyst: TestClient, class: Int, kind: Str, holder: Int, shares: Int) {
  expect hold(analyst, class, kind, holder, shares).status() == 201
}

pub fn merge(analyst: TestClient, kept: Int, duplicate: Int) -> Reply {
  analyst.post("/people/{kept}/merge", json.object().put("duplicate", duplicate).finish())
}

pub const as_listed: Str = `{"reason":"listed"}`

pub const as_state_owned: Str = `{"reason":"state_owned"}`

pub fn sign_off(reviewer: TestClient, customer: Str, people: [Int], note: Str? = none) -> Reply {
  var body = json.object().put("people", people)
  if note is some(text) { body = body.put("note", text) }
  reviewer.post("{customer}/sign-offs", body.finish())
}
