import ./samples { company }

fn shown(tables: [CapTable]) -> Text {
  unit_worths(tables).map(worth => if worth is some(part) { "{part}" } else { "none" }).join(" ")
}

test "worth is multiplied up through the layers, and added over chains" {
  tables = [
    company(10, [(:company(1), 6), (:company(2), 4)]),
    company(2, [(:company(2), 1)]),
    company(7, [(:person(0), 7)]),
  ]
  expect shown(tables) == "1/10 3/10 1/10"
}

test "shares that a company holds in itself make the others worth more" {
  expect shown([company(100, [(:company(0), 20)])]) == "1/80"
}

test "two companies that hold half of each other" {
  expect shown([company(2, [(:company(1), 1)]), company(2, [(:company(0), 1)])]) == "2/3 1/3"
}

test "a company with no capital is a dead end, and so is a closed loop" {
  tables = [
    company(2, [(:company(1), 1), (:company(2), 1)]),
    company(0, []),
    company(5, [(:company(3), 5)]),
    company(5, [(:company(2), 4), (:company(3), 1)]),
  ]
  expect shown(tables) == "1/2 none none none"
}

test "one unrecorded share keeps a loop open" {
  expect shown([company(5, [(:company(1), 5)]), company(5, [(:company(0), 4)])]) == "1/1 1/1"
}
