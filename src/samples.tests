// Small structures for tests, in which each company has one class of ordinary shares.
import ./structure { CapTable, Holder, Holding, ShareClass }

pub fn company(issued: Int, held: [(Holder, Int)]) -> CapTable {
  if issued == 0 { return structure.cap_table([], :capital) }
  holdings = held.map(((holder, shares)) => Holding { holder, shares })
  class = ShareClass { issued, votes_per_share: 1, capital_per_share: 1, holdings }
  structure.cap_table([class], :capital)
}

pub const company_count = 5
pub const person_count = 3

type Position = Int where 0 <= it < company_count
type Party = Int where 0 <= it < company_count + person_count
type Few = Int where 0 <= it <= 4

// There are few parties and few shares, so that loops and ties are common.
pub data Sketch { holdings: List<(Position, Party, Few)>, unrecorded: [Few; company_count] }

pub fn Sketch.tables(self) -> List<CapTable> {
  List.filled_by(company_count, at => {
    var held = List<(Holder, Int)>()
    for (issuer, party, shares) in @holdings {
      if issuer != at or shares == 0 { continue }
      holder: Holder = if party < company_count {
        :company(party)
      } else {
        :person(party - company_count)
      }

      held.push((holder, shares))
    }

    company(held.sum(pair => pair.1) + @unrecorded[at], held)
  })
}
