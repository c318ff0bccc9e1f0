// Finds the chains of holdings that contribute most to each person's stake. Layers multiply the
// number of chains, and loops make it endless, so they can't all be listed.
import ./chain_sums
import ./fraction { Fraction }
import ./ratio { Ratio }
import ./structure { CapTable, Holder, customer }

// The holder before it in a chain has this `share` of the company's capital.
pub data Link { company: Size, share: Fraction }

// The links lead from a company that the person holds down to the customer, and may go round a loop
// on the way. `stake` is the product of their shares.
pub data Chain { stake: Fraction, links: List<Link> }

spec fn is_holding(holder: Holder, link: Link, tables: [CapTable]) -> Bool {
  link.company < tables.size
    and tables[link.company].held.has(holder)
    and link.share.equals(chain_sums.share(holder, tables[link.company]))
}

// Who stands at the end of the first `count` links down from a person.
spec fn reached(person: Size, links: [Link], count: Int) -> Holder {
  if 0 < count <= links.size { :company(links[count - 1].company) } else { :person(person) }
}

spec fn product(links: [Link]) -> Ratio {
  claim result.bottom > 0

  last = links.last() else return Ratio { top: 1, bottom: 1 }
  product(links[..links.size - 1]).times(last.share.ratio())
}

spec fn names_each_once(links: [Link]) -> Bool {
  every later in 0..links.size {
    every earlier in 0..later { links[earlier].company != links[later].company }
  }
}

pub spec fn Chain.is_real(self, person: Size, tables: [CapTable]) -> Bool {
  (every at, link in @links { is_holding(reached(person, @links, at), link, tables) })
    and reached(person, @links, @links.size) == :company(customer)
    and @stake.equals(product(@links))
    and names_each_once(@links)
}

// A chain that has been followed up from the customer as far as `holder`. `below` is its last link,
// and the position of the trail that this one extends.
type Trail { holder: Holder, stake: Fraction, below: (Link, Size)? }

// Ties go to the trail that extends an earlier one, so that a short chain comes before a long one.
fn is_stronger(a: Trail, b: Trail) -> Bool {
  if a.stake != b.stake { return a.stake.is_above(b.stake) }
  (a.below?.1 else 0) < (b.below?.1 else 0)
}

// A trail is the customer itself, or adds one holding to one of `trails`.
spec fn extends(trail: Trail, trails: [Trail], tables: [CapTable]) -> Bool {
  (link, at) = trail.below else return trail.holder == :company(customer)
    and trail.stake.equals(Ratio { top: 1, bottom: 1 })
  at < trails.size
    and trails[at].holder == :company(link.company)
    and is_holding(trail.holder, link, tables)
    and trail.stake.equals(trails[at].stake.ratio().times(link.share.ratio()))
}

// `reaching` has the positions of the trails that end at each holder.
pub type Chains {
  pub readonly tables: ProofOnly<List<CapTable>>,
  trails: List<Trail>,
  reaching: Map<Holder, List<Size>>,
}
  claim every trail in @trails { extends(trail, @trails, @tables) }
  claim is_index(@reaching, @trails)

spec fn is_index(reaching: Map<Holder, List<Size>>, trails: [Trail]) -> Bool {
  every holder, kept in reaching {
    every at in kept { at < trails.size and trails[at].holder == holder }
  }
}

// Takes each company's table of capital, and keeps at most `most` chains for each person.
//
// It always extends the strongest trail, and no link makes one stronger. So trails reach a holder
// in order of strength, and one that isn't among a company's first `most` can't be among a
// person's.
pub fn strongest(tables: [CapTable], most: Size) -> Chains {
  claim identical(result.tables, tables)

  var trails = List<Trail>(), reaching = Map<Holder, List<Size>>(), waiting = Heap<Trail>()
  waiting.push(
    Trail { holder: :company(customer), stake: fraction.one(), below: none },
    is_stronger,
  )
  while waiting.pop(is_stronger) is some(trail) {
    invariant every each in waiting.items() { extends(each, trails, tables) }

    edit kept = reaching.get_or_insert(trail.holder, [])
    if kept.size == most { continue }
    at = trails.size
    kept.push(at)

    if trail.holder is :company(company) {
      table = tables[company]
      for holder, units in table.held {
        invariant every each in waiting.items() { extends(each, trails + [trail], tables) }

        share = Fraction(structure.nat(units), structure.nat(table.total))
        stake = trail.stake.mul(share)
        waiting.push(Trail { holder, stake, below: (Link { company, share }, at) }, is_stronger)
      }
    }

    trails.push(trail)
  }

  Chains { tables: proof_only(tables), trails, reaching }
}

// Returns a person's chains, with the strongest first.
pub fn Chains.of_person(self, person: Size) -> List<Chain> {
  claim every chain in result { chain.is_real(person, @tables) }

  var chains = List<Chain>()
  for top in @reaching.get(:person(person)) else [] {
    stake = @trails[top].stake
    var links = List<Link>(), at = top
    while @trails[at].below is some((link, next)) {
      invariant at < @trails.size and @trails[at].holder == reached(person, links, links.size)
      invariant every done, each in links {
        is_holding(reached(person, links, done), each, @tables)
      }

      // The links so far, and the trail that's left, make up the whole chain.
      invariant stake.equals(product(links).times(@trails[at].stake.ratio()))

      proof one_more_link(
        stake,
        product(links),
        @trails[at].stake,
        @trails[next].stake.ratio(),
        link.share.ratio(),
      )
      links.push(link)
      at = next
    }

    proof ends_at_customer(stake, product(links), @trails[at].stake)
    chains.push(Chain { stake, links })
  }

  chains
}

proof fn one_more_link(stake: Fraction, above: Ratio, rest: Fraction, below: Ratio, share: Ratio) {
  require stake.equals(above.times(rest.ratio())), rest.equals(below.times(share))
  claim stake.equals(above.times(share).times(below))
}

proof fn ends_at_customer(stake: Fraction, above: Ratio, rest: Fraction) {
  require stake.equals(above.times(rest.ratio())), rest.equals(Ratio { top: 1, bottom: 1 })
  claim stake.equals(above)
}
