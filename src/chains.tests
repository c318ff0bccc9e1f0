import ./samples { Sketch, company, person_count }

fn shown(tables: [CapTable], most: Size) -> List<Text> {
  strongest(tables, most)
    .of_person(0)
    .map(chain => "{chain.stake} by {chain.links.map(link => link.company)}")
}

test "the strongest chain comes first, even if it's longer" {
  tables = [company(10, [(:person(0), 1), (:company(1), 9)]), company(3, [(:person(0), 1)])]
  expect shown(tables, 5) == ["3/10 by [1, 0]", "1/10 by [0]"]
  expect shown(tables, 1) == ["3/10 by [1, 0]"]
  expect shown(tables, 0).is_empty()
}

test "a trip round a loop isn't another chain" {
  tables = [company(2, [(:person(0), 1), (:company(1), 1)]), company(2, [(:company(0), 1)])]
  expect shown(tables, 3) == ["1/2 by [0]"]
}

test "a company's weak chain is listed where all of its strong ones would repeat a company" {
  // Company 4's two strongest chains go through company 1, so they're no use to that one.
  tables = [
    company(100, [(:company(1), 99), (:company(4), 1)]),
    company(10, [(:company(2), 4), (:company(3), 4), (:company(4), 1), (:person(0), 1)]),
    company(1, [(:company(4), 1)]),
    company(1, [(:company(4), 1)]),
    company(2, [(:company(1), 1)]),
  ]
  expect shown(tables, 2) == ["99/1000 by [1, 0]", "1/2000 by [1, 4, 0]"]
}

test "a closed loop doesn't keep the search going" {
  tables = [company(9, [(:person(0), 1), (:company(1), 8)]), company(1, [(:company(1), 1)])]
  expect shown(tables, 100) == ["1/9 by [0]"]
}

fn share_of(holder: Holder, table: CapTable) -> Fraction {
  units = table.held.get(holder) else panic("a link is a recorded holding")
  Fraction(structure.nat(units), structure.nat(table.total))
}

// Lists every chain from the holder down to the customer that names none of `above`, and no company
// twice.
fn every_chain(holder: Holder, tables: [CapTable], above: [Int]) -> List<Chain> {
  if holder == :company(customer) { return [Chain { stake: fraction.one(), links: [] }] }
  var found = List<Chain>()
  for at, table in tables {
    if above.has(at) or not table.held.has(holder) { continue }
    first: List<Link> = [Link { company: at, share: share_of(holder, table) }]
    for rest in every_chain(:company(at), tables, above + [at]) {
      found.push(Chain { stake: rest.stake.mul(first[0].share), links: first + rest.links })
    }
  }

  found
}

fn check_chains(tables: [CapTable], people: Size, most: Size) {
  found = strongest(tables, most)
  for person in 0..people {
    listed = found.of_person(person)
    var all = every_chain(:person(person), tables, [])
    all.sort_with((a, b) => a.stake.is_above(b.stake))
    expect listed.map(chain => chain.stake) == all.first_items(most).map(chain => chain.stake)
    for at, chain in listed { expect all.has(chain) and not listed[..at].has(chain) }
  }
}

test "the chains are real and different, and no stronger one is left out" (sketch: Sketch) {
  check_chains(sketch.tables(), person_count, 3)
}

test "that holds however the loops are tangled, and however many are asked for" (sketch: Sketch) {
  set_time_limit(120s)
  tables = sketch.tangle()
  for most in [1, 2, 3, 5, 100] { check_chains(tables, tables.size, most) }
}
