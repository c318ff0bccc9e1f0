import ./samples { Sketch, company, person_count }

fn shown(tables: [CapTable], most: Size) -> List<Text> {
  strongest(tables, most)
    .of_person(0)
    .map(chain => "{chain.stake} by {chain.links.map(link => link.company)}")
}

test "the strongest chain comes first, even if it's longer" {
  tables = [company(10, [(:person(0), 1), (:company(1), 9)]), company(3, [(:person(0), 1)])]
  expect shown(tables, 5) == ["3/10 by [1, 0]", "1/10 by [0]"]
  expect shown(tables, 1) == ["3/10 by [1, 0]"]
  expect shown(tables, 0).is_empty()
}

test "each time round a loop is another chain" {
  tables = [company(2, [(:person(0), 1), (:company(1), 1)]), company(2, [(:company(0), 1)])]
  expect shown(tables, 3) == ["1/2 by [0]", "1/8 by [0, 1, 0]", "1/32 by [0, 1, 0, 1, 0]"]
}

test "a closed loop doesn't keep the search going" {
  tables = [company(9, [(:person(0), 1), (:company(1), 8)]), company(1, [(:company(1), 1)])]
  expect shown(tables, 100) == ["1/9 by [0]"]
}

fn share_of(holder: Holder, table: CapTable) -> Fraction {
  units = table.held.get(holder) else panic("a link is a recorded holding")
  Fraction(structure.nat(units), structure.nat(table.total))
}

// Lists every chain of at most `depth` links from the holder down to the customer.
fn every_chain(holder: Holder, tables: [CapTable], depth: Int) -> List<Chain> {
  var found = List<Chain>()
  if holder == :company(customer) { found.push(Chain { stake: fraction.one(), links: [] }) }
  if depth == 0 { return found }
  for at, table in tables {
    if not table.held.has(holder) { continue }
    first: List<Link> = [Link { company: at, share: share_of(holder, table) }]
    for rest in every_chain(:company(at), tables, depth - 1) {
      found.push(Chain { stake: rest.stake.mul(first[0].share), links: first + rest.links })
    }
  }

  found
}

test "the chains are real and different, and no stronger one is left out" (sketch: Sketch) {
  (tables, most, depth) = (sketch.tables(), 3, 6)
  found = strongest(tables, most)
  for person in 0..person_count {
    listed = found.of_person(person)
    short_chains = every_chain(:person(person), tables, depth)
    expect listed.size <= most
    for at, chain in listed {
      expect chain.links.size > depth or short_chains.has(chain)
      expect not listed[..at].any(
        earlier => earlier == chain or chain.stake.is_above(earlier.stake)
      )
    }

    for chain in short_chains {
      expect listed.has(chain)
        or (listed.size == most and not chain.stake.is_above(listed[most - 1].stake))
    }
  }
}
