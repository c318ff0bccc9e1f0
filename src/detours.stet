// Finds one company's strongest chains down to the customer that name no company twice. It's for
// the few companies in loops that the quicker search in chains.stet can't settle.
//
// This is Yen's method. Once a chain is found, every other one follows it for some links and then
// turns off. So there's a search for each place to turn off, and the next chain is the best of what
// those find. They share one queue, so a search only goes on while it could still win.
import ./fraction { Fraction }
import ./structure { CapTable, customer }

// A company that's held. A chain that goes on to it keeps at most this part of what the holder's
// strongest chain would have given.
type Turn { company: Size, keeps: Fraction }

// Each company's turns, with the best first.
pub type Detours { turns: List<List<Turn>> }

// The strongest chain from `holder` that goes on to `company`, even if it comes back to the holder.
type Offer { holder: Size, company: Size, stake: Fraction }

fn is_better(a: Offer, b: Offer) -> Bool { a.stake.is_above(b.stake) }

// Takes each company's table of capital.
pub fn Detours.new(tables: [CapTable]) -> Detours {
  var turns = List.filled(tables.size, List<Turn>()), strongest = Map<Size, Fraction>()
  var offers = Heap<Offer>()
  add_offers(edit offers, tables, customer, fraction.one())
  while offers.pop(is_better) is some(offer) {
    if not strongest.has(offer.holder) {
      add_offers(edit offers, tables, offer.holder, offer.stake)
    }

    keeps = offer.stake.mul(strongest.get_or_insert(offer.holder, offer.stake).reciprocal())
    turns[offer.holder].push(Turn { company: offer.company, keeps })
  }

  Detours { turns }
}

fn add_offers(edit offers: Heap<Offer>, tables: [CapTable], company: Size, stake: Fraction) {
  for each, _ in tables[company].held {
    if each is :company(holder) and holder != customer {
      share = tables[company].share(each)
      offers.push(Offer { holder, company, stake: stake.mul(share) }, is_better)
    }
  }
}

// The top of a chain, down as far as `company`. `keeps` is the product of its turns', and `above`
// is the position of the stem that it extends.
type Stem { company: Size, keeps: Fraction, above: Size? }

// It looks for the best chain that begins with the stem at `root`, and doesn't go straight on to
// one of `barred`. It only needs the first way that it finds to each company.
type Search { root: Size, barred: List<Size>, seen: Set<Size> = Set(), is_over: Bool = false }

// A turn that a search has yet to take from a stem. No chain that takes it keeps more than `keeps`.
type Lead { search: Size, stem: Size, turn: Size, keeps: Fraction }

// Ties go to the newest stem, so that one chain is finished before the others are begun.
fn is_ahead(a: Lead, b: Lead) -> Bool {
  if a.keeps != b.keeps { return a.keeps.is_above(b.keeps) }
  a.stem > b.stem
}

type Work { stems: List<Stem>, searches: List<Search> = [], leads: Heap<Lead> = Heap() }

// Returns at most `most` chains, with the strongest first. Each is its companies, from the customer
// up to `top`, which has to be another company.
pub fn Detours.strongest(self, top: Size, most: Size) -> List<List<Size>> {
  var work = Work { stems: [Stem { company: top, keeps: fraction.one(), above: none }] }
  var found = List<List<Size>>()
  work.begin_search(self, 0, [])
  while found.size < most and work.leads.pop(is_ahead) is some(lead) {
    if work.searches[lead.search].is_over { continue }
    work.add_lead(self, lead.search, lead.stem, lead.turn + 1)

    company = @turns[work.stems[lead.stem].company][lead.turn].company
    if not work.searches[lead.search].seen.add(company) { continue }
    work.stems.push(Stem { company, keeps: lead.keeps, above: lead.stem })
    end = work.stems.size - 1
    if company == customer {
      found.push(work.companies(end))
      work.split_search(self, lead.search, end)
    } else {
      work.add_lead(self, lead.search, end, 0)
    }
  }

  found
}

fn Work.begin_search(edit self, detours: Detours, root: Size, take barred: List<Size>) {
  @searches.push(Search { root, barred })
  @add_lead(detours, @searches.size - 1, root, 0)
}

// Ends a search that has reached the customer at the stem `end`, and shares its other chains out
// among new ones, by where they turn off.
fn Work.split_search(edit self, detours: Detours, search: Size, end: Size) {
  Search { root, barred, .. } = copy @searches[search]
  @searches[search].is_over = true
  var below = end
  while below != root {
    at = @stems[below].above else panic("a search's stems extend its root")
    taken: List<Size> = [@stems[below].company]
    @begin_search(detours, at, if at == root { barred + taken } else { taken })
    below = at
  }
}

// Queues the best turn that the search may take from a stem, among those from `first` on.
fn Work.add_lead(edit self, detours: Detours, search: Size, stem: Size, first: Size) {
  turns = detours.turns[@stems[stem].company]
  for turn in first..turns.size {
    if @may_take(@searches[search], stem, turns[turn].company) {
      keeps = @stems[stem].keeps.mul(turns[turn].keeps)
      @leads.push(Lead { search, stem, turn, keeps }, is_ahead)
      return
    }
  }
}

fn Work.may_take(self, search: Search, stem: Size, company: Size) -> Bool {
  if search.seen.has(company) or (stem == search.root and search.barred.has(company)) {
    return false
  }

  not @companies(search.root).has(company)
}

// Returns a stem's companies, from its end up to the top.
fn Work.companies(self, stem: Size) -> List<Size> {
  var companies: List<Size> = [@stems[stem].company], at = stem
  while @stems[at].above is some(above) {
    companies.push(@stems[above].company)
    at = above
  }

  companies
}
