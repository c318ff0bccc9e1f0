// Finds the chains of holdings that contribute most to each person's stake. Layers multiply the
// number of chains, and loops make it endless, so they can't all be listed.
import ./fraction { Fraction }
import ./structure { CapTable, Holder, customer }

// The holder before it in a chain has this `share` of the company's capital.
pub data Link { company: Size, share: Fraction }

// The links lead from a company that the person holds down to the customer, and may go round a loop
// on the way. `stake` is the product of their shares.
pub data Chain { stake: Fraction, links: List<Link> }

// A chain that has been followed up from the customer as far as `holder`. `below` is its last link,
// and the position of the trail that this one extends.
type Trail { holder: Holder, stake: Fraction, below: (Link, Size)? }

// Ties go to the trail that extends an earlier one, so that a short chain comes before a long one.
fn is_stronger(a: Trail, b: Trail) -> Bool {
  if a.stake != b.stake { return a.stake.is_above(b.stake) }
  (a.below?.1 else 0) < (b.below?.1 else 0)
}

pub type Chains { trails: List<Trail> = [], reaching: Map<Holder, List<Size>> = Map() }

// Takes each company's table of capital, and keeps at most `most` chains for each person.
//
// It always extends the strongest trail, and no link makes one stronger. So trails reach a holder
// in order of strength, and one that isn't among a company's first `most` can't be among a
// person's.
pub fn strongest(tables: [CapTable], most: Size) -> Chains {
  var found = Chains {}, waiting = Heap<Trail>()
  waiting.push(
    Trail { holder: :company(customer), stake: fraction.one(), below: none },
    is_stronger,
  )
  while waiting.pop(is_stronger) is some(trail) {
    edit kept = found.reaching.get_or_insert(trail.holder, [])
    if kept.size == most { continue }
    at = found.trails.size
    kept.push(at)

    if trail.holder is :company(company) {
      table = tables[company]
      for holder, units in table.held {
        share = Fraction(structure.nat(units), structure.nat(table.total))
        stake = trail.stake.mul(share)
        waiting.push(Trail { holder, stake, below: (Link { company, share }, at) }, is_stronger)
      }
    }

    found.trails.push(trail)
  }

  found
}

// Returns a person's chains, with the strongest first.
pub fn Chains.of_person(self, person: Size) -> List<Chain> {
  (@reaching.get(:person(person)) else []).map(top => {
    var links = List<Link>(), at = top
    while @trails[at].below is some((link, next)) {
      links.push(link)
      at = next
    }

    Chain { stake: @trails[top].stake, links }
  })
}
