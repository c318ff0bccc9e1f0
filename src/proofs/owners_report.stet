// Carries what's known of the numerators in `Stakes` over to the fractions in the report.
part of owners_report

proof fn lists_everyone(group: Structure, found: Stakes, order: [Size], owners: [Owner]) {
  require stakes.ranks_nonzero(order, found.people),
    owners.size == order.size,
    found.people.size == group.people.size
  require every at, owner in owners {
    owner.is_for(order[at], group) and owner.stake.fraction.equals(found.stake(order[at]))
  }

  require every person in 0..group.people.size {
    is_sum_over_chains(found.stake(person), :person(person), group.tables)
  }

  claim are_owners(owners, group)

  prove every person in 0..group.people.size {
    if found.people[person].value() == 0 {
      is_sum_over_chains(Ratio { top: 0, bottom: 1 }, :person(person), group.tables)
    }
  }
}

proof fn lists_in_order(group: Structure, found: Stakes, order: [Size], owners: [Owner]) {
  require stakes.ranks_nonzero(order, found.people),
    owners.size == order.size,
    found.people.size == group.people.size
  require every at, person in order {
    owners[at].person == group.people[person]
      and owners[at].stake.fraction.equals(found.stake(person))
  }

  claim are_in_order(owners)

  register.in_order_of_entry(group)
}

proof fn totals_one(found: Stakes, owned: Ratio, gaps: Ratio, unexplained: Fraction) {
  require owned.equals(found.over_whole(stakes.sum(found.people)))
  require gaps.equals(found.over_whole(stakes.sum(found.gaps)))
  require unexplained.equals(found.over_whole(stakes.sum(found.gaps)))
  claim owned.plus(unexplained.ratio()).equals(Ratio { top: 1, bottom: 1 })
    and unexplained.equals(gaps)
}

proof fn one_less(
  stake: Fraction,
  taken: [Fraction],
  next: Fraction,
  rest: Fraction,
  less: Fraction,
) {
  require rest.equals(stake.ratio().minus(total(taken))),
    less.equals(rest.ratio().minus(next.ratio()))
  claim less.equals(stake.ratio().minus(total(taken + [next])))

  after = stake.ratio().minus(total(taken).plus(next.ratio()))
  prove after == stake.ratio().minus(total(taken)).minus(next.ratio())
  ratio.same_difference(stake.ratio().minus(total(taken)), rest.ratio(), next.ratio())
}
