// Helpers that call the server's routes from a test.
import json
import server/scenarios { Reply, TestClient, as_user }

pub const admin_token: Str = "the admin's token for tests"

fn with_token(name: Str, token: Str) -> TestClient {
  as_user(name).with_header("authorization", "Bearer {token}")
}

pub fn admin() -> TestClient { with_token("admin", admin_token) }

pub fn new_account(role: Str) -> TestClient {
  body = json.object().put("name", role).put("role", role).finish()
  id = admin().post("/accounts", body).int_at("id")
  with_token("{role}{id}", admin().post("/accounts/{id}/token", "").text_at("token"))
}

pub fn named(name: Str) -> Text { json.object().put("name", name).finish() }

pub fn add_company(analyst: TestClient, name: Str) -> Int {
  analyst.post("/companies", named(name)).int_at("id")
}

pub fn add_class(
  analyst: TestClient,
  company: Int,
  issued: Int,
  name: Str = "Ordinary",
  votes: Int = 1,
  capital: Int = 1,
) -> Int {
  body = json.object()
    .put("name", name)
    .put("issued", issued)
    .put("votes_per_share", votes)
    .put("capital_per_share", capital)
  analyst.post("/companies/{company}/share-classes", body.finish()).int_at("id")
}

pub fn add_person(analyst: TestClient, name: Str) -> Int {
  analyst.post("/people", named(name)).int_at("id")
}

// `kind` is "person" or "company".
pub fn hold(analyst: TestClient, class: Int, kind: Str, holder: Int, shares: Int) -> Reply {
  body = json.object().object("holder", json.object().put(kind, holder)).put("shares", shares)
  analyst.post("/share-classes/{class}/holdings", body.finish())
}

// Enters a holding that has to be accepted.
pub fn give(analyst: TestClient, class: Int, kind: Str, holder: Int, shares: Int) {
  expect hold(analyst, class, kind, holder, shares).status() == 201
}

// Enters companies that each have one class, of `issued` shares or else 100. A holding is a
// holder's name, a company's and the shares, and a holder that isn't among `companies` is a person.
// Returns the first company's path.
pub fn enter_group(
  analyst: TestClient,
  companies: [Str],
  holdings: [(Str, Str, Int)],
  issued: [Int] = [],
) -> Text {
  ids = companies.map(name => add_company(analyst, name))
  classes = List.filled_by(ids.size, at => add_class(analyst, ids[at], issued.get(at) else 100))
  var people = Map<Text, Int>()
  for (holder, company, shares) in holdings {
    class = classes[companies.find(company) else panic("it's one of the companies")]
    if companies.find(holder) is some(at) {
      give(analyst, class, "company", ids[at], shares)
    } else {
      person = people.get_or_insert_by(holder, () => add_person(analyst, holder))
      give(analyst, class, "person", person, shares)
    }
  }

  "/companies/{ids[0]}"
}
