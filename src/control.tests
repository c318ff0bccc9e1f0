import ./samples { Sketch, companies_controlled_by, company }

fn controllers(tables: [CapTable]) -> List<Size?> { find(tables).map(control => control?.person) }

test "exactly half isn't control" {
  expect controllers([company(100, [(:person(0), 50), (:person(1), 50)])]) == [none]
  expect controllers([company(100, [(:person(0), 50)])]) == [none]
  expect controllers([company(101, [(:person(0), 51)])]) == [0]
}

test "nobody controls a company that has no votes" {
  expect controllers([company(0, [])]) == [none]
}

test "a controlled company's votes are pooled whole, and another's not at all" {
  customer = company(100, [(:person(0), 21), (:company(1), 30)])
  expect controllers([customer, company(100, [(:person(0), 51)])]) == [0, 0]
  expect controllers([customer, company(100, [(:person(0), 50)])]) == [none, none]
}

test "companies that hold each other can't vouch for each other" {
  tables = [
    company(100, [(:person(0), 40), (:company(1), 20)]),
    company(100, [(:person(0), 40), (:company(0), 20)]),
  ]
  expect controllers(tables) == [none, none]
}

test "shares that a company holds in itself are left out, and count for nobody" {
  expect controllers([company(100, [(:person(0), 31), (:company(0), 40)])]) == [0]
  expect controllers([company(100, [(:person(0), 30), (:company(0), 40)])]) == [none]
  expect controllers([company(100, [(:company(0), 100)])]) == [none]
}

test "it agrees with following one person at a time" (sketch: Sketch) {
  tables = sketch.tables()
  found = controllers(tables)
  for person in 0..samples.person_count {
    controlled = companies_controlled_by(person, tables)
    for at, controller in found { expect (controller == person) == controlled.has(at) }
  }
}
