// The chains of up to n links fall short of a stake by an amount that's never negative, and that
// gets as small as you like. To keep to whole numbers, an amount after n links is a numerator over
// `whole` × `scale`^n.
part of chain_sums

// The product of the first `count` companies' totals, leaving out any zeros and the one at `skip`.
spec fn product(tables: [CapTable], count: Int, skip: Int) -> Int {
  claim result > 0

  if count <= 0 or count > tables.size { return 1 }
  others = product(tables, count - 1, skip)
  if count - 1 == skip or tables[count - 1].total == 0 { return others }
  others * tables[count - 1].total
}

proof fn product_with(tables: [CapTable], count: Int, skip: Int) {
  require 0 <= skip < tables.size, count <= tables.size, tables[skip].total > 0
  claim product(tables, count, -1)
    == product(tables, count, skip) * if skip < count { tables[skip].total } else { 1 }

  if count > 0 { product_with(tables, count - 1, skip) }
}

spec fn Solution.scale(self) -> Int { product(@tables, @tables.size, -1) }

spec fn Solution.scale_after(self, links: Int) -> Int {
  claim result > 0

  if links <= 0 { 1 } else { @scale_after(links - 1) * @scale() }
}

// The part of a unit's worth that hasn't reached its holder by chains of at most `links` links.
spec fn Solution.unit_short(self, company: Int, links: Int) -> Int {
  require @balances(), 0 <= company < @tables.size
  decreases (links, 0)
  claim result >= 0

  if links <= 0 { return @worths[company].value() }
  if @is_dead_end[company] { return 0 }
  @short(:company(company), links - 1, @tables.size) * product(@tables, @tables.size, company)
}

// The same for all of a holder's units in the first `count` companies.
spec fn Solution.short(self, holder: Holder, links: Int, count: Int) -> Int {
  require @balances(), count <= @tables.size
  decreases (links, count)
  claim result >= 0

  if count <= 0 { return 0 }
  @short(holder, links, count - 1)
    + units(holder, @tables[count - 1]) * @unit_short(count - 1, links)
}

spec fn Solution.is_live(self, holder: Holder) -> Bool {
  not (holder is :company(company) and company < @is_dead_end.size and @is_dead_end[company])
}

// What the chains of at most `links` links add up to, going by the worths.
spec fn Solution.arrived(self, holder: Holder, links: Int, count: Int) -> Ratio {
  require @balances(), count <= @tables.size

  own = if holder == :company(customer) { @whole } else { 0 }
  Ratio {
    top: (holdings_worth(holder, @tables, @worths, count) + own) * @scale_after(links)
      - @short(holder, links, count),
    bottom: @whole * @scale_after(links),
  }
}

proof fn chains_arrive(s: Solution, holder: Holder, links: Int, count: Int) {
  require s.balances(), s.is_live(holder), links >= 0, 0 <= count <= s.tables.size
  decreases (links, count)
  claim chain_sum(holder, s.tables, links, count).equals(s.arrived(holder, links, count))

  if links == 0 or count == 0 { return }

  company = count - 1
  table = s.tables[company]
  held = units(holder, table)
  chains_arrive(s, holder, links, company)
  added = held * (s.worths[company].value() * s.scale_after(links) - s.unit_short(company, links))
  before = s.arrived(holder, links, company)
  prove holdings_worth(holder, s.tables, s.worths, count)
    == holdings_worth(holder, s.tables, s.worths, company) + s.worths[company].value() * held
  prove s.arrived(holder, links, count) == Ratio { top: before.top + added, bottom: before.bottom }
  if held == 0 { return }

  prove not s.is_dead_end[company]
  chains_arrive(s, :company(company), links - 1, s.tables.size)
  product_with(s.tables, s.tables.size, company)
  below = s.arrived(:company(company), links - 1, s.tables.size)
  rest = product(s.tables, s.tables.size, company)
  prove below.top
    == s.worths[company].value() * table.total * s.scale_after(links - 1)
      - s.short(:company(company), links - 1, s.tables.size)
  prove s.scale_after(links) == s.scale_after(links - 1) * rest * table.total
  prove added == held * rest * below.top
  chains_below = chain_sum(:company(company), s.tables, links - 1, s.tables.size)
  same_product(share(holder, table), chains_below, below, rest)
  same_sum(
    chain_sum(holder, s.tables, links, company),
    share(holder, table).times(chains_below),
    before.top,
    added,
    before.bottom,
  )
}

proof fn same_product(factor: Ratio, a: Ratio, b: Ratio, by: Int) {
  require a.equals(b), factor.bottom > 0, by > 0
  claim factor.times(a)
    .equals(Ratio { top: factor.top * by * b.top, bottom: factor.bottom * by * b.bottom })
}

proof fn never_exceeds(s: Solution, person: Size, links: Int) {
  require s.balances()
  claim not chain_sum(:person(person), s.tables, links, s.tables.size)
    .exceeds(s.stake(:person(person)))

  holder = Holder.person(person)
  chains_arrive(s, holder, max(links, 0), s.tables.size)
  arrived = s.arrived(holder, max(links, 0), s.tables.size)
  prove not arrived.exceeds(s.stake(holder))
}

// ## The shortfall dies away
// With each link, what's still moving between companies falls by at least a person's shortfall. It
// can't fall below zero, so the shortfall can't stay above any bound.

spec fn Solution.moving(self, links: Int, count: Int) -> Int {
  require @balances(), count <= @tables.size
  claim result >= 0

  if count <= 0 { return 0 }
  @moving(links, count - 1) + @tables[count - 1].total * @unit_short(count - 1, links)
}

// The units that the first `holders` companies have in one company.
spec fn held_by_companies(table: CapTable, holders: Int) -> Int {
  require holders <= Size.max_items()

  if holders <= 0 {
    0
  } else {
    held_by_companies(table, holders - 1) + units(:company(holders - 1), table)
  }
}

proof fn held_by_entries(table: CapTable, holders: Int) {
  require 0 <= holders <= Size.max_items()
  claim held_by_companies(table, holders)
    == table.held.entry_list()
      .sum(entry => if entry.key is :company(at) and at < holders { entry.value } else { 0 })

  if holders > 0 { held_by_entries(table, holders - 1) }
}

proof fn within_total(table: CapTable, person: Size, holders: Int) {
  require 0 <= holders <= Size.max_items()
  claim units(:person(person), table) + held_by_companies(table, holders) <= table.total

  held_by_entries(table, holders)
  prove units(:person(person), table) + held_by_companies(table, holders)
    <= table.held.values().sum()
}

// The shortfall of the first `holders` companies, in the first `count`.
spec fn Solution.companies_short(self, links: Int, count: Int, holders: Int) -> Int {
  require @balances(), count <= @tables.size, holders <= @tables.size

  if holders <= 0 { return 0 }
  @companies_short(links, count, holders - 1) + @short(:company(holders - 1), links, count)
}

proof fn one_more_company(s: Solution, links: Int, count: Int, holders: Int) {
  require s.balances(), 0 <= count <= s.tables.size, holders <= s.tables.size
  claim s.companies_short(links, count, holders)
    == if count == 0 {
      0
    } else {
      s.companies_short(links, count - 1, holders)
        + held_by_companies(s.tables[count - 1], holders) * s.unit_short(count - 1, links)
    }

  if holders > 0 { one_more_company(s, links, count, holders - 1) }
}

proof fn nothing_is_added(s: Solution, person: Size, links: Int, count: Int) {
  require s.balances(), 0 <= count <= s.tables.size
  claim s.short(:person(person), links, count) + s.companies_short(links, count, s.tables.size)
    <= s.moving(links, count)

  one_more_company(s, links, count, s.tables.size)
  if count > 0 {
    nothing_is_added(s, person, links, count - 1)
    table = s.tables[count - 1]
    within_total(table, person, s.tables.size)
  }
}

proof fn moves_up(s: Solution, links: Int, count: Int) {
  require s.balances(), links >= 0, 0 <= count <= s.tables.size
  claim s.moving(links + 1, count) <= s.scale() * s.companies_short(links, s.tables.size, count)

  if count > 0 {
    company = count - 1
    moves_up(s, links, company)
    if s.tables[company].total > 0 { product_with(s.tables, s.tables.size, company) }
  }
}

// `budget` is how many more times what's moving could fall by the gap between `smaller` and the
// stake.
proof fn passes(s: Solution, person: Size, smaller: Ratio, from: Length, budget: Int) {
  require s.balances(),
    from.links >= 0,
    smaller.bottom > 0,
    s.stake(:person(person)).exceeds(smaller)
  require budget >= 0
  require smaller.bottom * s.moving(from.links, s.tables.size) < budget * s.scale_after(from.links)
  decreases budget
  claim any length: Length {
    chain_sum(:person(person), s.tables, length.links, s.tables.size).exceeds(smaller)
  }

  (holder, links, count) = (Holder.person(person), from.links, s.tables.size)
  short = s.short(holder, links, count)
  if smaller.bottom * short < s.scale_after(links) {
    chains_arrive(s, holder, links, count)
    close_enough(s.stake(holder), smaller, short, s.scale_after(links))
    return
  }

  nothing_is_added(s, person, links, count)
  moves_up(s, links, count)
  (now, next) = (s.moving(links, count), s.moving(links + 1, count))

  // What's moving has fallen by at least the shortfall, which uses up one of the budget.
  prove next <= s.scale() * (now - short)
  prove smaller.bottom * next <= s.scale() * (smaller.bottom * (now - short))
  passes(s, person, smaller, Length { links: links + 1 }, budget - 1)
}

proof fn close_enough(stake: Ratio, smaller: Ratio, short: Int, scale: Int) {
  require stake.exceeds(smaller), scale > 0, smaller.bottom * short < scale
  claim Ratio { top: stake.top * scale - short, bottom: stake.bottom * scale }.exceeds(smaller)
}
