// Shares the customer out among people and unexplained gaps. look_through.stet proposes what each
// company is worth, and nothing here trusts it: worths that don't balance are a panic.
import big { Nat }
import ./chain_sums { Solution, is_sum_over_chains, holdings_worth, leads_nowhere, owed }
import ./fraction { Fraction }
import ./ratio { Ratio }
import ./look_through
import ./structure { CapTable, Holder, customer }

// Each number is a numerator over `whole`. There's a gap for each company: the part of the customer
// that reaches it and goes no further.
pub type Stakes {
  pub readonly whole: Nat,
  pub readonly people: List<Nat>,
  pub readonly gaps: List<Nat>,
}
  claim @whole.value() > 0
  claim sum(@people) + sum(@gaps) == @whole.value()

pub spec fn sum(parts: [Nat]) -> Int { parts.sum(part => part.value()) }

pub spec fn value_at(parts: [Nat], at: Int) -> Int {
  if 0 <= at < parts.size { parts[at].value() } else { 0 }
}

pub spec fn Stakes.over_whole(self, top: Int) -> Ratio { Ratio { top, bottom: @whole.value() } }

pub spec fn Stakes.stake(self, person: Int) -> Ratio { @over_whole(value_at(@people, person)) }

// Fractions that are numerators over `whole` add up as those do.
pub proof fn total_over(whole: Int, numerators: [Nat], order: [Size], parts: [Fraction]) {
  require whole > 0, parts.size == order.size
  require every at, part in parts {
    part.equals(Ratio { top: value_at(numerators, order[at]), bottom: whole })
  }

  claim fraction.total(parts)
    .equals(Ratio { top: order.sum(at => value_at(numerators, at)), bottom: whole })

  if parts.size == 0 { return }
  last = parts.size - 1
  total_over(whole, numerators, order[..last], parts[..last])
}

// `order` has each position that `is_listed`, once, with the largest part first. Equal parts keep
// their order, which for people is the order of entry.
pub spec fn ranks(order: [Size], parts: [Nat], is_listed: fn(Size) -> Bool) -> Bool {
  (every at in order { at < parts.size and is_listed(at) })
    and (every at in 0..parts.size {
      if is_listed(at) { order.has(at) }
    })
    and every j in 0..order.size {
      every i in 0..j {
        (earlier, later) = (value_at(parts, order[i]), value_at(parts, order[j]))
        earlier > later or (earlier == later and order[i] < order[j])
      }
    }
}

pub fn largest_first(parts: [Nat], is_listed: fn(Size) -> Bool) -> List<Size> {
  claim ranks(result, parts, is_listed)

  var order = List<Size>.filled_by(parts.size, at => at)
  order.retain(is_listed)
  order.sort_with((a, b) => parts[a].compare(parts[b]) > 0)
  order
}

// `order` ranks the parts that aren't zero, so it leaves nothing out of their sum.
pub spec fn ranks_nonzero(order: [Size], parts: [Nat]) -> Bool {
  ranks(order, parts, at => value_at(parts, at) > 0)
    and order.sum(at => value_at(parts, at)) == sum(parts)
}

pub fn Stakes.owners(self) -> List<Size> {
  claim ranks_nonzero(result, @people)

  largest_first(@people, at => not @people[at].is_zero())
}

pub fn Stakes.companies_with_gaps(self) -> List<Size> {
  claim ranks_nonzero(result, @gaps)

  largest_first(@gaps, at => not @gaps[at].is_zero())
}

pub fn Stakes.of_person(self, person: Size) -> Fraction {
  claim person < @people.size and result.equals(@stake(person))

  Fraction(@people[person], @whole)
}

pub fn Stakes.gap_at(self, company: Size) -> Fraction {
  claim result.equals(@over_whole(@gaps[company].value()))

  Fraction(@gaps[company], @whole)
}

// Returns a numerator over `whole`.
pub fn Stakes.sum_of_gaps(self, companies: [Size]) -> Nat {
  claim result.value() == companies.sum(at => value_at(@gaps, at))

  var total = Nat.zero()
  for company in companies { total = total.add(@gaps[company]) }
  total
}

pub fn Stakes.unexplained(self) -> Fraction {
  claim result.equals(@over_whole(@whole.value() - sum(@people)))

  every_company = List<Size>.filled_by(@gaps.size, company => company)
  Fraction(@sum_of_gaps(every_company), @whole)
}

// Takes each company's table of capital.
pub fn find(tables: [CapTable], person_count: Size) -> Stakes {
  claim result.people.size == person_count and result.gaps.size == tables.size
  claim every person in 0..person_count {
    is_sum_over_chains(result.stake(person), :person(person), tables)
  }

  worths = look_through.unit_worths(tables)
  var whole = Nat.from_u64(1)
  for worth in worths {
    if worth is some(part) {
      whole = fraction.least_common_multiple(whole, part.denominator)
    }
  }

  numerators = worths.map(worth => worth?.numerator_over(whole) else Nat.zero())
  is_dead_end = worths.map(worth => worth is none)
  found = apportion(tables, person_count, whole, numerators, is_dead_end)
  spec solution = Solution { tables, whole: whole.value(), worths: numerators, is_dead_end }
  prove every person in 0..person_count {
    is_sum_over_chains(found.stake(person), :person(person), tables)
  } by {
    chain_sums.gives_the_sum(solution, person)
  }

  found
}

// `worths` are numerators over `whole`, and a dead end's is zero.
fn apportion(
  tables: [CapTable],
  person_count: Size,
  whole: Nat,
  worths: [Nat],
  is_dead_end: [Bool],
) -> Stakes {
  require not whole.is_zero(),
    customer < tables.size,
    worths.size == tables.size,
    is_dead_end.size == tables.size
  claim result.whole.value() == whole.value() and result.people.size == person_count
  claim result.gaps.size == tables.size

  // A person's stake is what their own shares are worth.
  claim every person in 0..person_count {
    result.people[person].value() == holdings_worth(:person(person), tables, worths, tables.size)
  }

  // A company's shares are together worth what its own holdings are, unless it's a dead end.
  claim every company in 0..tables.size {
    is_dead_end[company]
      or worths[company].value() * tables[company].total
        == holdings_worth(:company(company), tables, worths, tables.size)
          + if company == customer { whole.value() } else { 0 }
  }

  claim every company in 0..tables.size {
    if is_dead_end[company] {
      worths[company].value() == 0 and leads_nowhere(tables[company], is_dead_end)
    }
  }

  var people = List.filled(person_count, Nat.zero())
  var received = List.filled(tables.size, Nat.zero())
  received[customer] = whole
  for company, table in tables {
    invariant sum(people) + sum(received) == whole.value() + passed_on(tables, worths, company)
    invariant every person in 0..person_count {
      people[person].value() == holdings_worth(:person(person), tables, worths, company)
    }

    invariant every other in 0..tables.size {
      received[other].value()
        == holdings_worth(:company(other), tables, worths, company)
          + if other == customer { whole.value() } else { 0 }
    }

    pass_on(table, worths[company], edit people, edit received)
  }

  var gaps = List<Nat>()
  for company, table in tables {
    invariant gaps.size == company
    invariant sum(gaps) + passed_on(tables, worths, company) == sum(received[..company])
    invariant every done in 0..company {
      is_dead_end[done] or worths[done].value() * tables[done].total == received[done].value()
    }

    invariant every done in 0..company {
      if is_dead_end[done] {
        worths[done].value() == 0 and leads_nowhere(tables[done], is_dead_end)
      }
    }

    gaps.push(gap(table, worths[company], received[company], company, is_dead_end))
  }

  Stakes { whole, people, gaps }
}

// What the recorded holdings in the first `count` companies are worth.
spec fn passed_on(tables: [CapTable], worths: [Nat], count: Int) -> Int {
  range_list(0, count).sum(company => {
    if 0 <= company < tables.size and company < worths.size {
      worths[company].value() * tables[company].held.values().sum()
    } else {
      0
    }
  })
}

// Credits each of a company's holders with what their units are worth.
fn pass_on(table: CapTable, worth: Nat, edit people: [Nat], edit received: [Nat]) {
  claim sum(people) + sum(received)
    == sum(old people) + sum(old received) + worth.value() * table.held.values().sum()
  claim every at in 0..people.size {
    people[at].value() == (old people)[at].value() + owed(:person(at), table, worth)
  }

  claim every at in 0..received.size {
    received[at].value() == (old received)[at].value() + owed(:company(at), table, worth)
  }

  for holder, units in table.held {
    invariant every at in 0..people.size {
      paid = if _rest.has(:person(at)) { 0 } else { owed(:person(at), table, worth) }
      people[at].value() == (old people)[at].value() + paid
    }

    invariant every at in 0..received.size {
      paid = if _rest.has(:company(at)) { 0 } else { owed(:company(at), table, worth) }
      received[at].value() == (old received)[at].value() + paid
    }

    part = worth.mul(structure.nat(units))
    match holder {
      :person(person) => people[person] = people[person].add(part)
      :company(company) => received[company] = received[company].add(part)
    }
  }
}

// Returns what a company received and didn't pass on, and panics if its worth is wrong.
fn gap(table: CapTable, worth: Nat, received: Nat, company: Size, is_dead_end: [Bool]) -> Nat {
  claim result.value() + worth.value() * table.held.values().sum() == received.value()
  claim is_dead_end[company] or worth.value() * table.total == received.value()
  claim if is_dead_end[company] { worth.value() == 0 and leads_nowhere(table, is_dead_end) }

  if is_dead_end[company] {
    is_closed = table.held.all((holder, _) => holder is :company(parent) and is_dead_end[parent])
    if not worth.is_zero() or not is_closed { panic("a dead end has no chain to a person") }
    return received
  }

  if worth.mul(structure.nat(table.total)).compare(received) != 0 {
    panic("a company's shares are worth what its holdings are")
  }

  worth.mul(structure.nat(table.unrecorded()))
}
