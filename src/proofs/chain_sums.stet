// The chains of up to n links fall short of a stake by an amount that's never negative. To keep to
// whole numbers, an amount after n links is a numerator over `whole` × `scale`^n.
part of chain_sums

// The product of the first `count` companies' totals, leaving out any zeros and the one at `skip`.
spec fn product(tables: [CapTable], count: Int, skip: Int) -> Int {
  claim result > 0

  if count <= 0 or count > tables.size { return 1 }
  others = product(tables, count - 1, skip)
  if count - 1 == skip or tables[count - 1].total == 0 { return others }
  others * tables[count - 1].total
}

proof fn product_with(tables: [CapTable], count: Int, skip: Int) {
  require 0 <= skip < tables.size, count <= tables.size, tables[skip].total > 0
  claim product(tables, count, -1)
    == product(tables, count, skip) * if skip < count { tables[skip].total } else { 1 }

  if count > 0 { product_with(tables, count - 1, skip) }
}

spec fn Solution.scale(self) -> Int { product(@tables, @tables.size, -1) }

spec fn Solution.scale_after(self, links: Int) -> Int {
  claim result > 0

  if links <= 0 { 1 } else { @scale_after(links - 1) * @scale() }
}

// The part of a unit's worth that hasn't reached its holder by chains of at most `links` links.
spec fn Solution.unit_short(self, company: Int, links: Int) -> Int {
  require @balances(), 0 <= company < @tables.size
  decreases (links, 0)
  claim result >= 0

  if links <= 0 { return @worths[company].value() }
  if @is_dead_end[company] { return 0 }
  @short(:company(company), links - 1, @tables.size) * product(@tables, @tables.size, company)
}

// The same for all of a holder's units in the first `count` companies.
spec fn Solution.short(self, holder: Holder, links: Int, count: Int) -> Int {
  require @balances(), count <= @tables.size
  decreases (links, count)
  claim result >= 0

  if count <= 0 { return 0 }
  @short(holder, links, count - 1)
    + units(holder, @tables[count - 1]) * @unit_short(count - 1, links)
}

spec fn Solution.is_live(self, holder: Holder) -> Bool {
  not (holder is :company(company) and company < @is_dead_end.size and @is_dead_end[company])
}

spec fn same(a: Ratio, b: Ratio) -> Bool {
  a.bottom > 0 and b.bottom > 0 and a.top * b.bottom == b.top * a.bottom
}

proof fn short_at_first(s: Solution, holder: Holder, count: Int) {
  require s.balances(), 0 <= count <= s.tables.size
  claim s.short(holder, 0, count) == holdings_worth(holder, s.tables, s.worths, count)

  if count > 0 { short_at_first(s, holder, count - 1) }
}

// What the chains of at most `links` links add up to, going by the worths.
spec fn Solution.arrived(self, holder: Holder, links: Int, count: Int) -> Ratio {
  require @balances(), count <= @tables.size

  own = if holder == :company(customer) { @whole } else { 0 }
  Ratio {
    top: (holdings_worth(holder, @tables, @worths, count) + own) * @scale_after(links)
      - @short(holder, links, count),
    bottom: @whole * @scale_after(links),
  }
}

proof fn chains_arrive(s: Solution, holder: Holder, links: Int, count: Int) {
  require s.balances(), s.is_live(holder), links >= 0, 0 <= count <= s.tables.size
  decreases (links, count)
  claim same(chain_sum(holder, s.tables, links, count), s.arrived(holder, links, count))

  if links == 0 or count == 0 {
    short_at_first(s, holder, count)
    return
  }

  company = count - 1
  table = s.tables[company]
  held = units(holder, table)
  chains_arrive(s, holder, links, company)
  added = held * (s.worths[company].value() * s.scale_after(links) - s.unit_short(company, links))
  before = s.arrived(holder, links, company)
  prove holdings_worth(holder, s.tables, s.worths, count)
    == holdings_worth(holder, s.tables, s.worths, company) + s.worths[company].value() * held
  prove s.arrived(holder, links, count) == Ratio { top: before.top + added, bottom: before.bottom }
  if held == 0 { return }

  prove not s.is_dead_end[company]
  prove table.total > 0
  chains_arrive(s, :company(company), links - 1, s.tables.size)
  product_with(s.tables, s.tables.size, company)
  below = s.arrived(:company(company), links - 1, s.tables.size)
  rest = product(s.tables, s.tables.size, company)
  prove below.top
    == s.worths[company].value() * table.total * s.scale_after(links - 1)
      - s.short(:company(company), links - 1, s.tables.size)
  prove s.scale_after(links) == s.scale_after(links - 1) * rest * table.total
  prove added == held * rest * below.top
  prove before.bottom == table.total * rest * below.bottom
  chains_below = chain_sum(:company(company), s.tables, links - 1, s.tables.size)
  same_product(share(holder, table), chains_below, below, rest)
  same_sum(
    chain_sum(holder, s.tables, links, company),
    share(holder, table).times(chains_below),
    before,
    added,
  )
}

proof fn same_product(factor: Ratio, a: Ratio, b: Ratio, by: Int) {
  require same(a, b), factor.bottom > 0, by > 0
  claim same(factor.times(a), Ratio {
    top: factor.top * by * b.top,
    bottom: factor.bottom * by * b.bottom,
  })
}

proof fn same_sum(a: Ratio, b: Ratio, first: Ratio, added: Int) {
  require same(a, first), same(b, Ratio { top: added, bottom: first.bottom })
  claim same(a.plus(b), Ratio { top: first.top + added, bottom: first.bottom })
}

proof fn never_exceeds(s: Solution, person: Size, links: Int) {
  require s.balances()
  claim not chain_sum(:person(person), s.tables, links, s.tables.size)
    .exceeds(s.stake(:person(person)))

  holder = Holder.person(person)
  chains_arrive(s, holder, max(links, 0), s.tables.size)
  prove chain_sum(holder, s.tables, links, s.tables.size)
    == chain_sum(holder, s.tables, max(links, 0), s.tables.size)
  arrived = s.arrived(holder, max(links, 0), s.tables.size)
  prove not arrived.exceeds(s.stake(holder))
  same_side(chain_sum(holder, s.tables, links, s.tables.size), arrived, s.stake(holder))
}

proof fn same_side(a: Ratio, b: Ratio, other: Ratio) {
  require same(a, b)
  claim a.exceeds(other) == b.exceeds(other)

  same_sign(
    a.top * other.bottom - other.top * a.bottom,
    b.bottom,
    b.top * other.bottom - other.top * b.bottom,
    a.bottom,
  )
}
