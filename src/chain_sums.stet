// Says what "the sum over every chain" means, and shows that worths which balance give that sum.
// Only claims use this module, so none of it runs.
part proofs/chain_sums

import big { Nat }
import ./ratio { Ratio, same_sum }
import ./structure { CapTable, Holder, customer }

// ## The brief's rule

pub spec fn units(holder: Holder, table: CapTable) -> Int { table.held.get(holder) else 0 }

pub spec fn share(holder: Holder, table: CapTable) -> Ratio {
  Ratio { top: units(holder, table), bottom: table.total }
}

// Multiplies the shares along each chain of at most `links` holdings from the holder down to the
// customer, and adds up those chains that begin in one of the first `count` companies.
pub spec fn chain_sum(holder: Holder, tables: [CapTable], links: Int, count: Int) -> Ratio {
  require count <= tables.size <= Size.max_items()
  decreases (links, count)

  if links <= 0 or count <= 0 {
    return Ratio { top: if holder == :company(customer) { 1 } else { 0 }, bottom: 1 }
  }

  company = count - 1
  others = chain_sum(holder, tables, links, company)
  if units(holder, tables[company]) == 0 { return others }
  below = chain_sum(:company(company), tables, links - 1, tables.size)
  others.plus(share(holder, tables[company]).times(below))
}

// A number of links, which can be of any size.
pub spec data Length { links: Int }

// Loops make the chains endless, so their sum is a limit. However long the chains get, they add up
// to no more than the stake, and long enough ones add up to more than anything smaller.
pub spec fn is_sum_over_chains(stake: Ratio, holder: Holder, tables: [CapTable]) -> Bool {
  opaque

  require tables.size <= Size.max_items()

  (every length: Length {
    not chain_sum(holder, tables, length.links, tables.size).exceeds(stake)
  })
    and every smaller: Ratio {
      if smaller.bottom > 0 and stake.exceeds(smaller) {
        any length: Length {
          chain_sum(holder, tables, length.links, tables.size).exceeds(smaller)
        }
      }
    }
}

// ## The equations

// What a unit of each company's capital is worth, as a numerator over `whole`.
pub spec data Solution {
  tables: List<CapTable>,
  whole: Int,
  worths: List<Nat>,
  is_dead_end: List<Bool>,
}

// What a holder's units in one company are worth.
pub spec fn owed(holder: Holder, table: CapTable, worth: Nat) -> Int {
  worth.value() * (table.held.get(holder) else 0)
}

// The same, over the first `count` companies.
pub spec fn holdings_worth(holder: Holder, tables: [CapTable], worths: [Nat], count: Int) -> Int {
  range_list(0, count).sum(at => {
    if 0 <= at < tables.size and at < worths.size {
      owed(holder, tables[at], worths[at])
    } else {
      0
    }
  })
}

// The part of the customer that reaches a holder.
pub spec fn Solution.reaching(self, holder: Holder) -> Int {
  holdings_worth(holder, @tables, @worths, @tables.size)
    + if holder == :company(customer) { @whole } else { 0 }
}

// A dead end is only held by other dead ends, so no chain leads from it to a person.
pub spec fn leads_nowhere(table: CapTable, is_dead_end: [Bool]) -> Bool {
  every holder, _ in table.held {
    holder is :company(parent) and parent < is_dead_end.size and is_dead_end[parent]
  }
}

// A company's shares are together worth what reaches it, unless it's a dead end.
pub spec fn Solution.balances(self) -> Bool {
  @whole > 0
    and @tables.size <= Size.max_items()
    and @worths.size == @tables.size
    and @is_dead_end.size == @tables.size
    and every company in 0..@tables.size {
      if @is_dead_end[company] {
        @worths[company].value() == 0 and leads_nowhere(@tables[company], @is_dead_end)
      } else {
        @worths[company].value() * @tables[company].total == @reaching(:company(company))
      }
    }
}

pub spec fn Solution.stake(self, holder: Holder) -> Ratio {
  Ratio { top: @reaching(holder), bottom: @whole }
}

pub proof fn gives_the_sum(solution: Solution, person: Size) {
  require solution.balances()
  claim is_sum_over_chains(solution.stake(:person(person)), :person(person), solution.tables)

  (holder, tables) = (Holder.person(person), solution.tables)
  stake = solution.stake(holder)
  prove every length: Length {
    not chain_sum(holder, tables, length.links, tables.size).exceeds(stake)
  } by {
    never_exceeds(solution, person, length.links)
  }

  prove every smaller: Ratio {
    if smaller.bottom > 0 and stake.exceeds(smaller) {
      any length: Length {
        chain_sum(holder, tables, length.links, tables.size).exceeds(smaller)
      }
    }
  } by {
    passes(
      solution,
      person,
      smaller,
      Length { links: 0 },
      smaller.bottom * solution.moving(0, tables.size) + 1,
    )
  }
}

// It doesn't matter whether a stake is in its lowest terms.
pub proof fn same_stake(a: Ratio, b: Ratio, holder: Holder, tables: [CapTable]) {
  require tables.size <= Size.max_items(), a.equals(b), is_sum_over_chains(b, holder, tables)
  claim is_sum_over_chains(a, holder, tables)
}
