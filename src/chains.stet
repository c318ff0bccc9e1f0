// Finds the chains of holdings that contribute most to each person's stake, among those that name
// no company twice. Layers multiply their number, so they can't all be listed.
import ./chain_sums
import ./detours { Detours }
import ./fraction { Fraction }
import ./ratio { Ratio }
import ./structure { CapTable, Holder, customer }

// The holder before it in a chain has this `share` of the company's capital.
pub data Link { company: Size, share: Fraction }

// The links lead from a company that the person holds down to the customer. `stake` is the product
// of their shares.
pub data Chain { stake: Fraction, links: List<Link> }

spec fn is_holding(holder: Holder, link: Link, tables: [CapTable]) -> Bool {
  link.company < tables.size
    and tables[link.company].held.has(holder)
    and link.share.equals(chain_sums.share(holder, tables[link.company]))
}

// Who stands at the end of the first `count` links down from a person.
spec fn reached(person: Size, links: [Link], count: Int) -> Holder {
  if 0 < count <= links.size { :company(links[count - 1].company) } else { :person(person) }
}

spec fn product(links: [Link]) -> Ratio {
  claim result.bottom > 0

  last = links.last() else return Ratio { top: 1, bottom: 1 }
  product(links[..links.size - 1]).times(last.share.ratio())
}

spec fn names_each_once(links: [Link]) -> Bool {
  every later in 0..links.size {
    every earlier in 0..later { links[earlier].company != links[later].company }
  }
}

pub spec fn Chain.is_real(self, person: Size, tables: [CapTable]) -> Bool {
  (every at, link in @links { is_holding(reached(person, @links, at), link, tables) })
    and reached(person, @links, @links.size) == :company(customer)
    and @stake.equals(product(@links))
    and names_each_once(@links)
}

// A chain that has been followed up from the customer as far as `holder`. `below` is its last link,
// and the position of the trail that this one extends. It has `height` links, and `named` has
// their companies, from the customer up.
type Trail {
  holder: Holder,
  stake: Fraction,
  below: (Link, Size)?,
  height: Size,
  named: ProofOnly<List<Size>>,
}

// A trail is the customer itself, or adds a holder who isn't on it yet to one of `trails`.
spec fn extends(trail: Trail, trails: [Trail], tables: [CapTable]) -> Bool {
  (link, at) = trail.below
    else return trail.holder == :company(customer)
      and trail.stake.equals(Ratio { top: 1, bottom: 1 })
      and trail.named.is_empty()
  at < trails.size
    and trails[at].holder == :company(link.company)
    and is_holding(trail.holder, link, tables)
    and trail.stake.equals(trails[at].stake.ratio().times(link.share.ratio()))
    and trail.named == trails[at].named + [link.company]
    and not (trail.holder is :company(company) and trail.named.has(company))
}

pub type Chains {
  pub readonly tables: ProofOnly<List<CapTable>>,
  trails: List<Trail>,
  // Finds a trail by the one that it extends and its holder, so that none is stored twice.
  extended: Map<(Size, Holder), Size> = Map(),
  // The strongest trails that end at each holder.
  reaching: Map<Holder, List<Size>> = Map(),
  // The least height at which a trail goes through each company.
  lowest: Map<Size, Size> = Map(),
}
  claim every trail in @trails { extends(trail, @trails, @tables) }
  claim is_index(@reaching, @trails)
  claim every trail in @trails {
    trail.height == trail.named.size and every height, company in trail.named {
      @lowest.get(company) is some(least) and least <= height
    }
  }

spec fn is_index(reaching: Map<Holder, List<Size>>, trails: [Trail]) -> Bool {
  every holder, kept in reaching {
    every at in kept { at < trails.size and trails[at].holder == holder }
  }
}

// The trail at `from` could be extended to this holder, for this stake. `is_last` says that the
// trail took the last place at its company, so any weaker ones there are dropped.
type Offer { from: Size, holder: Holder, stake: Fraction, is_last: Bool }

// Ties go to the earlier trail, so that a short chain comes first, and a company's last comes last.
fn is_stronger(a: Offer, b: Offer) -> Bool {
  if a.stake != b.stake { return a.stake.is_above(b.stake) }
  a.from < b.from
}

// Takes each company's table of capital, and keeps at most `most` chains for each person.
//
// It always takes the strongest offer, and no link makes a trail stronger. So trails reach a holder
// in order of strength, and a company's first `most` are enough to fill each of its holders. The
// exception is a holder in a loop, who can't use the trails that it's already on. If it still has
// room after the last of them, it may need a weaker one, and gets a search of its own.
pub fn strongest(tables: [CapTable], most: Size) -> Chains {
  claim identical(result.tables, tables)

  start = Trail {
    holder: :company(customer),
    stake: fraction.one(),
    below: none,
    height: 0,
    named: proof_only([]),
  }

  var chains = Chains { tables: proof_only(tables), trails: [start] }, offers = Heap<Offer>()

  // `settled` has the companies whose trails are all known, though they may have room for more.
  var detours: Detours? = none, settled = Set.of([start.holder])
  chains.keep(tables, 0, most, edit offers)
  while offers.pop(is_stronger) is some(offer) {
    if chains.count(offer.holder) == most or settled.has(offer.holder) { continue }
    if chains.extend(tables, offer.from, offer.holder) is some(at) {
      chains.keep(tables, at, most, edit offers)
    }

    if offer.is_last and chains.count(offer.holder) < most and offer.holder is :company(company) {
      search = detours.take() else Detours(tables)
      for companies in search.strongest(company, most) {
        chains.keep(tables, chains.follow(tables, companies), most, edit offers)
      }

      detours = search
      settled.add(offer.holder)
    }
  }

  chains
}

fn Chains.count(self, holder: Holder) -> Size { @reaching.get(holder)?.size else 0 }

// Counts a trail among its holder's strongest, if there's room, and offers it to the holders above.
fn Chains.keep(edit self, tables: [CapTable], at: Size, most: Size, edit offers: Heap<Offer>) {
  trail = @trails[at]
  edit kept = @reaching.get_or_insert(trail.holder, [])
  if kept.size == most or kept.has(at) { return }
  kept.push(at)

  :company(company) = trail.holder else return
  for holder, _ in tables[company].held {
    stake = trail.stake.mul(tables[company].share(holder))
    offers.push(Offer { from: at, holder, stake, is_last: kept.size == most }, is_stronger)
  }
}

// Returns the position of the trail that adds a holder to the one at `from`, or none if the holder
// is already on that one.
fn Chains.extend(edit self, tables: [CapTable], from: Size, holder: Holder) -> Size? {
  proved require identical(@tables, tables)

  if @extended.get((from, holder)) is some(at) { return at }
  if holder is :company(parent) and @is_on_trail(parent, from) { return none }

  :company(company) = @trails[from].holder else panic("only a company has holders")
  (share, height) = (tables[company].share(holder), @trails[from].height)
  @lowest[company] = min(height, @lowest.get(company) else height)
  @trails.push(Trail {
    holder,
    stake: @trails[from].stake.mul(share),
    below: (Link { company, share }, from),
    height: height + 1,
    named: proof_only(@trails[from].named + [company]),
  })

  @extended[(from, holder)] = @trails.size - 1
  @trails.size - 1
}

// It only looks as far down as the company has been seen, or a tall tower would take quadratic
// time.
fn Chains.is_on_trail(self, company: Size, top: Size) -> Bool {
  require top < @trails.size
  claim result == (@trails[top].holder == :company(company) or @trails[top].named.has(company))

  var at = top
  while @trails[at].holder != :company(company) {
    invariant (@trails[top].holder == :company(company) or @trails[top].named.has(company))
      == (@trails[at].holder == :company(company) or @trails[at].named.has(company))

    (_, next) = @trails[at].below else return false
    if not (@lowest.get(company) is some(least) and least < @trails[at].height) { return false }
    at = next
  }

  true
}

// Returns the position of the trail through these companies, of which the customer is the first.
fn Chains.follow(edit self, tables: [CapTable], companies: [Size]) -> Size {
  proved require identical(@tables, tables)

  var at: Size = 0
  for company in companies[1..] {
    at = @extend(tables, at, :company(company)) else panic("a detour names no company twice")
  }

  at
}

// Returns a person's chains, with the strongest first.
pub fn Chains.of_person(self, person: Size) -> List<Chain> {
  claim every chain in result { chain.is_real(person, @tables) }

  var chains = List<Chain>()
  for top in @reaching.get(:person(person)) else [] {
    stake = @trails[top].stake
    var links = List<Link>(), at = top
    while @trails[at].below is some((link, next)) {
      invariant at < @trails.size and @trails[at].holder == reached(person, links, links.size)
      invariant every done, each in links {
        is_holding(reached(person, links, done), each, @tables)
      }

      invariant names_each_once(links)
      invariant every each in links { not @trails[at].named.has(each.company) }

      // The links so far, and the trail that's left, make up the whole chain.
      invariant stake.equals(product(links).times(@trails[at].stake.ratio()))

      proof one_more_link(
        stake,
        product(links),
        @trails[at].stake,
        @trails[next].stake.ratio(),
        link.share.ratio(),
      )
      links.push(link)
      at = next
    }

    proof ends_at_customer(stake, product(links), @trails[at].stake)
    chains.push(Chain { stake, links })
  }

  chains
}

proof fn one_more_link(stake: Fraction, above: Ratio, rest: Fraction, below: Ratio, share: Ratio) {
  require stake.equals(above.times(rest.ratio())), rest.equals(below.times(share))
  claim stake.equals(above.times(share).times(below))
}

proof fn ends_at_customer(stake: Fraction, above: Ratio, rest: Fraction) {
  require stake.equals(above.times(rest.ratio())), rest.equals(Ratio { top: 1, bottom: 1 })
  claim stake.equals(above)
}
