import ./samples { Sketch, company }

// Lists every way from the customer up to `top` that goes on from `below`, with no company twice.
fn every_way(below: [Size], top: Size, tables: [CapTable]) -> List<List<Size>> {
  last = below[below.size - 1]
  if last == top { return [copy below] }
  var found = List<List<Size>>()
  for holder, _ in tables[last].held {
    if holder is :company(parent) and not below.has(parent) {
      found.append(every_way(below + [parent], top, tables))
    }
  }

  found
}

fn stake_of(way: [Size], tables: [CapTable]) -> Fraction {
  var stake = fraction.one()
  for at in 1..way.size {
    table = tables[way[at - 1]]
    units = table.held.get(:company(way[at])) else panic("each company holds the one before")
    stake = stake.mul(Fraction(structure.nat(units), structure.nat(table.total)))
  }

  stake
}

test "it finds each company's strongest chains, each once" (sketch: Sketch) {
  set_time_limit(120s)
  tables = sketch.tangle()
  detours = Detours(tables)
  for top in 1..tables.size {
    all = every_way([customer], top, tables)
    var stakes = all.map(way => stake_of(way, tables))
    stakes.sort_with((a, b) => a.is_above(b))
    for most in [0, 3, 100] {
      found = detours.strongest(top, most)
      expect found.map(way => stake_of(way, tables)) == stakes.first_items(most)
      for at, way in found { expect all.has(way) and not found[..at].has(way) }
    }
  }
}

test "it doesn't try every way through a loop that leads nowhere else" {
  // All 40 hold all of each other, and only the first holds the customer.
  everyone = List.filled_by(40, at => (structure.Holder.company(at + 1), 1))
  tables = [company(1, [(:company(1), 1)])] + List.filled(40, company(40, everyone))
  expect Detours(tables).strongest(1, 100) == [[0, 1]]
}
