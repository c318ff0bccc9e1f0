// Small structures for tests, in which each company has one class of ordinary shares.
import random
import ./register { Party, Structure }
import ./structure { CapTable, Holder, Holding, ShareClass }

pub fn company(issued: Int, held: [(Holder, Int)]) -> CapTable {
  if issued == 0 { return structure.cap_table([], :capital) }
  holdings = held.map(((holder, shares)) => Holding { holder, shares })
  class = ShareClass { issued, votes_per_share: 1, capital_per_share: 1, holdings }
  structure.cap_table([class], :capital)
}

// Records a holder for some of a company's unrecorded shares.
pub fn with_holding(table: CapTable, holder: Holder, shares: Int) -> CapTable {
  if shares == 0 { return table }
  held = table.held.map((each, amount) => (each, Int(amount)))
  company(Int(table.total), held + [(holder, shares)])
}

pub const company_count = 5
pub const person_count = 3

// A random structure. It has few parties and few shares, so that loops, ties and gaps are common.
pub data Sketch { seed: u64 }

pub fn Sketch.tables(self) -> List<CapTable> {
  var rng = random.new(@seed), tables = List<CapTable>()
  for _ in 0..company_count {
    var held = List<(Holder, Int)>()
    for _ in 0..rng.below(5) {
      party = rng.below(company_count + person_count)
      holder: Holder = if party < company_count {
        :company(party)
      } else {
        :person(party - company_count)
      }

      held.push((holder, 1 + rng.below(4)))
    }

    unrecorded = if rng.below(3) == 0 { 1 + rng.below(3) } else { 0 }
    tables.push(company(held.sum(pair => pair.1) + unrecorded, held))
  }

  tables
}

// A structure with many loops. Each company has a person of its own, who may hold another too.
// Every strong chain goes through one company, the gate, and the ways round that are far weaker.
// Shares take few values, so that chains often tie.
pub fn Sketch.tangle(self) -> List<CapTable> {
  var rng = random.new(@seed), tables = List<CapTable>()
  (size, density, gate) = (4 + rng.below(4), 3 + rng.below(6), rng.below(3))
  for at in 0..size {
    var held: List<(Holder, Int)> = [(:person(at), 1), (:person(rng.below(size)), 1)]
    for parent in 0..size {
      if parent != at + 1 and rng.below(10) >= density { continue }
      shares = if at < gate < parent { 1 } else { [100, 100, 300, 9000][rng.below(4)] }
      held.push((:company(parent), shares))
    }

    tables.push(company(held.sum(pair => pair.1), held))
  }

  tables
}

// Names the parties. No id is a position, and the names sort the other way from the order of entry.
pub fn group(tables: [CapTable], people: Size = person_count) -> Structure {
  Structure {
    companies: List.filled_by(tables.size, at => Party { id: 99 - at, name: "Company {at}" }),
    people: List.filled_by(people, at => Party { id: 10 + at, name: "Person {9 - at}" }),
    tables,
  }
}

pub fn Sketch.structure(self) -> Structure { group(@tables()) }

// Few structures have several steps of control, or a tie, so a test of those needs many.
pub fn Sketch.structures(self, count: Size) -> List<Structure> {
  List.filled_by(count, at => Sketch { seed: @seed *% 1_000_003 +% u64(at) }.structure())
}

// The votes that can be cast in a company, which are all but those of the shares it holds in
// itself.
pub fn votes_in(company: Size, tables: [CapTable]) -> i128 {
  tables[company].total - (tables[company].held.get(:company(company)) else 0)
}

// The brief's rule of control, followed for one person at a time.
pub fn companies_controlled_by(person: Size, tables: [CapTable]) -> Set<Int> {
  var controlled = Set<Int>()
  for _ in tables {
    for at, table in tables {
      var votes = table.held.get(:person(person)) else 0
      for other in controlled {
        if other != at { votes += table.held.get(:company(other)) else 0 }
      }

      if votes > votes_in(at, tables) - votes { controlled.add(at) }
    }
  }

  controlled
}
