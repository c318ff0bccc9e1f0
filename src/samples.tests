// Small structures for tests, in which each company has one class of ordinary shares.
import random
import ./register { Party, Structure }
import ./structure { CapTable, Holder, Holding, ShareClass }

pub fn company(issued: Int, held: [(Holder, Int)]) -> CapTable {
  if issued == 0 { return structure.cap_table([], :capital) }
  holdings = held.map(((holder, shares)) => Holding { holder, shares })
  class = ShareClass { issued, votes_per_share: 1, capital_per_share: 1, holdings }
  structure.cap_table([class], :capital)
}

pub const company_count = 5
pub const person_count = 3

// A random structure. It has few parties and few shares, so that loops, ties and gaps are common.
pub data Sketch { seed: u64 }

pub fn Sketch.tables(self) -> List<CapTable> {
  var rng = random.new(@seed), tables = List<CapTable>()
  for _ in 0..company_count {
    var held = List<(Holder, Int)>()
    for _ in 0..rng.below(5) {
      party = rng.below(company_count + person_count)
      holder: Holder = if party < company_count {
        :company(party)
      } else {
        :person(party - company_count)
      }

      held.push((holder, 1 + rng.below(4)))
    }

    unrecorded = if rng.below(3) == 0 { 1 + rng.below(3) } else { 0 }
    tables.push(company(held.sum(pair => pair.1) + unrecorded, held))
  }

  tables
}

pub fn Sketch.structure(self) -> Structure {
  Structure {
    companies: List.filled_by(company_count, id => Party { id, name: "Company {id}" }),
    people: List.filled_by(person_count, id => Party { id, name: "Person {id}" }),
    tables: @tables(),
  }
}
