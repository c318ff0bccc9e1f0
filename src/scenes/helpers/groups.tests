// Groups of companies and their holders, which the tests of several subjects enter.
import server/scenarios { TestClient }
import ./clients { add_class, add_company, add_person, give }

// Enters companies that each have one class, of `issued` shares or else 100. A holding is a
// holder's name, a company's and the shares, and a holder that isn't among `companies` is a person.
// Returns the first company's path.
pub fn enter_group(
  analyst: TestClient,
  companies: [Str],
  holdings: [(Str, Str, Int)],
  issued: [Int] = [],
) -> Text {
  ids = companies.map(name => add_company(analyst, name))
  classes = List.filled_by(ids.size, at => add_class(analyst, ids[at], issued.get(at) else 100))
  var people = Map<Text, Int>()
  for (holder, company, shares) in holdings {
    class = classes[companies.find(company) else panic("it's one of the companies")]
    if companies.find(holder) is some(at) {
      give(analyst, class, "company", ids[at], shares)
    } else {
      person = people.get_or_insert_by(holder, () => add_person(analyst, holder))
      give(analyst, class, "person", person, shares)
    }
  }

  "/companies/{ids[0]}"
}

// Pia has few of Acme's shares, but they carry ten votes each, and she has 51% of Parent. Quinn has
// most of the capital, in shares that carry no votes. Returns Acme's id.
pub fn enter_dual_class_group(ann: TestClient) -> Int {
  (parent, acme) = (add_company(ann, "Parent"), add_company(ann, "Acme"))
  (quinn, pia) = (add_person(ann, "Quinn"), add_person(ann, "Pia"))
  give(ann, add_class(ann, acme, 10, name: "Founder", votes: 10), "person", pia, 6)
  give(ann, add_class(ann, acme, 100), "company", parent, 50)
  give(
    ann,
    add_class(ann, acme, 145, name: "Preferred", votes: 0, capital: 2),
    "person",
    quinn,
    145,
  )
  parent_class = add_class(ann, parent, 100)
  give(ann, parent_class, "person", pia, 51)
  give(ann, parent_class, "person", quinn, 49)
  acme
}

// Pia is person 1, Quinn 2 and Rae 3, and their holdings have the same ids.
pub fn enter_three_holders(ann: TestClient) -> Text {
  enter_group(ann, ["Acme"], [("Pia", "Acme", 60), ("Quinn", "Acme", 30), ("Rae", "Acme", 10)])
}

// Quinn is person 1, Pia Stone 2, Rae 3 and P. Stone 4.
pub fn enter_hidden_owner(ann: TestClient) -> Text {
  holdings = [
    ("Quinn", "Acme", 55),
    ("Birch", "Acme", 30),
    ("Pia Stone", "Acme", 15),
    ("Rae", "Birch", 55),
    ("P. Stone", "Birch", 45),
  ]
  enter_group(ann, ["Acme", "Birch"], holdings)
}
