// Works out what a unit of each company's capital is worth, as a part of the customer.
//
// A company's units share all that its own holdings are worth, so for each company:
//
//     its total × its unit's worth = the sum of (units that it holds × their worth)
//
// The customer has 1 more on the right, for itself. Companies that hold each other have endlessly
// many chains between them, and solving their equations together sums all of those exactly.
import big { Nat }
import ./fraction { Fraction }
import ./structure { Amount, CapTable, customer, holder_graph }

// Takes each company's table of capital. A company's worth is none if it's a dead end: it has no
// capital, or it's one of a loop of companies that hold all of each other's.
pub fn unit_worths(tables: [CapTable]) -> List<Fraction?> {
  var worths = List<Fraction?>.filled(tables.size, none)
  var received = List.filled(tables.size, fraction.zero())
  received[customer] = fraction.one()

  // A group is a loop, or one company that's in none. Each is solved before those that hold it.
  groups = holder_graph(tables).strongly_connected_components().to_lists()
  for members in reverse groups {
    group = Set.of(members)
    if members.all(company => is_wholly_held_by(tables[company], group)) { continue }

    for company, worth in solve(equations(tables, group, received)) {
      for holder, units in tables[company].held {
        if holder is :company(parent) and not group.has(parent) {
          received[parent] = received[parent].add(worth.mul(whole(units)))
        }
      }

      worths[company] = worth
    }
  }

  worths
}

fn is_wholly_held_by(table: CapTable, group: Set<Int>) -> Bool {
  table.unrecorded() == 0
    and table.held.all((holder, _) => holder is :company(parent) and group.has(parent))
}

fn whole(amount: Amount) -> Fraction { Fraction(structure.nat(amount), Nat.from_u64(1)) }

// For one company: `total` × its worth = `known` + the sum of (factor × worth) over `factors`.
type Equation {
  total: Fraction,
  known: Fraction,
  factors: Map<Int, Fraction> = Map(),
  // The unsolved companies whose `factors` have this one.
  users: Set<Int> = Set(),
}

type Equations = Map<Int, Equation>

fn equations(tables: [CapTable], group: Set<Int>, received: [Fraction]) -> Equations {
  var unsolved = Equations()
  for company in group {
    unsolved[company] = Equation { total: whole(tables[company].total), known: received[company] }
  }

  for company in group {
    for holder, units in tables[company].held {
      if holder is :company(parent) and group.has(parent) {
        add_term(edit unsolved, parent, company, whole(units))
      }
    }
  }

  unsolved
}

// Adds `factor` × the worth of `held` to the right side of `holder`'s equation.
fn add_term(edit unsolved: Equations, holder: Int, held: Int, factor: Fraction) {
  edit equation = unsolved.get(holder) else panic("a term's companies are unsolved")
  if held == holder {
    equation.total =
      equation.total.checked_sub(factor) else panic("a company can't hold more than all of itself")
    return
  }

  edit sum = equation.factors.get_or_insert(held, fraction.zero())
  sum = sum.add(factor)
  edit source = unsolved.get(held) else panic("a term's companies are unsolved")
  source.users.add(holder)
}

// Gaussian elimination. It takes the company that adds the fewest new terms first, which keeps a
// long ring or a parent with many subsidiaries cheap.
fn solve(take unsolved: Equations) -> Map<Int, Fraction> {
  var eliminated = List<(Int, Equation)>()
  while cheapest(unsolved) is some(company) {
    eliminated.push((company, eliminate(edit unsolved, company)))
  }

  var worths = Map<Int, Fraction>()
  for (company, equation) in reverse eliminated {
    var sum = copy equation.known
    for held, factor in equation.factors {
      sum = sum.add(factor.mul(worths.get(held) else panic("it was eliminated later")))
    }

    worths[company] = sum.mul(equation.total.reciprocal())
  }

  worths
}

fn cheapest(unsolved: Equations) -> Int? {
  var best: Int? = none, least = Int.max_value()
  for company, equation in unsolved {
    new_terms = equation.factors.size * equation.users.size
    if new_terms < least { (best, least) = (company, new_terms) }
  }

  best
}

// Removes a company's equation, and substitutes it into those that use it. Its total isn't zero,
// because some of its group's capital is held outside the group, or by nobody.
fn eliminate(edit unsolved: Equations, company: Int) -> Equation {
  equation = unsolved.swap_remove(company) else panic("it's unsolved")
  for held, _ in equation.factors {
    edit source = unsolved.get(held) else panic("a term's companies are unsolved")
    _ = source.users.swap_remove(company)
  }

  for holder in equation.users {
    edit user = unsolved.get(holder) else panic("a term's companies are unsolved")
    units = user.factors.swap_remove(company) else panic("a user has a term for it")
    share = units.mul(equation.total.reciprocal())
    user.known = user.known.add(share.mul(equation.known))
    for held, factor in equation.factors {
      add_term(edit unsolved, holder, held, share.mul(factor))
    }
  }

  equation
}
