// Recording more holders never gives anyone more of a say than their best case.
part of best_case

// `later` has more holders of the companies that aren't exempt, and perhaps new companies after
// them. A new holder can be anyone, including the company itself.
spec fn Votes.may_become(self, later: [CapTable]) -> Bool {
  @tables.size <= later.size and every company, table in @tables {
    later[company].total == table.total
      and keeps_holdings(table, later[company])
      and (not @is_exempt[company]
        or later[company].held.values().sum() == table.held.values().sum())
      and every holder, _ in table.held {
        if holder is :company(parent) { parent < @tables.size }
      }
  }
}

spec fn keeps_holdings(table: CapTable, later: CapTable) -> Bool {
  every holder, amount in table.held { (later.held.get(holder) else 0) >= amount }
}

spec fn Votes.has_no_holding_of(self, person: Size) -> Bool {
  every table in @tables { not table.held.has(:person(person)) }
}

// What control.find claims of each controller that it gives.
spec fn have_majorities(controls: [Control?], tables: [CapTable]) -> Bool {
  controls.size == tables.size
    and tables.size <= Size.max_items()
    and every company in 0..tables.size {
      if controls[company] is some(found) {
        has_majority(tables[company], company, found.person, controls, found.rank)
      }
    }
}

// `best` is the person's own best case, or the unknown person's if they hold no votes today. They
// don't come to have more votes than that, a larger part of the total, or control that it lacks.
pub proof fn none_does_better(
  votes: Votes,
  later: [CapTable],
  controls: [Control?],
  person: Size,
  best: VotingPower,
) {
  require votes.may_become(later), have_majorities(controls, later)
  require votes.is_best_case(best, person)
    or (votes.is_best_case(best, none) and votes.has_no_holding_of(person))
  claim is_within(best, later, controls, person)

  known: Size? = if votes.is_best_case(best, person) { person } else { none }
  prove every pool: Members {
    if votes.spread_to(pool.holders, known)
        and best.bloc == votes.cast_by(pool.holders, customer)
        and best.total_votes == castable(votes.tables[customer], customer)
        and best.has_control == pool.holders.has(:company(customer)) {
      is_within(best, later, controls, person)
    }
  } by {
    pools_no_more(votes, pool.holders, later, controls, person, customer, later.size)
    shares_out(votes, pool.holders, customer)
  }
}

spec fn is_within(
  best: VotingPower,
  later: [CapTable],
  controls: [Control?],
  person: Size,
) -> Bool {
  if later.size <= customer { return false }
  bloc = pooled(later[customer], customer, person, controls, later.size)
  total = castable(later[customer], customer)
  bloc <= best.bloc
    and bloc * best.total_votes <= best.bloc * total
    and (2 * bloc <= total or best.has_control)
}

// Votes that turn out to be a company's own leave its total, and are lost to the person too.
proof fn pools_no_more(
  votes: Votes,
  members: [Holder],
  later: [CapTable],
  controls: [Control?],
  person: Size,
  company: Size,
  rank: Int,
) {
  require votes.may_become(later), have_majorities(controls, later)
  require company < votes.tables.size, rank >= 0
  require members.has(:person(person)) or votes.has_no_holding_of(person)
  require every at in 0..votes.tables.size {
    if votes.give_control(members, at) { members.has(:company(at)) }
  }

  decreases rank

  spec lost = castable(votes.tables[company], company) - castable(later[company], company)
  claim lost >= 0
  claim pooled(later[company], company, person, controls, rank) + lost
    <= votes.cast_by(members, company)

  (table, grown) = (votes.tables[company], later[company])

  // Each company that votes for the person was won at a lower rank, so it's a member.
  prove every parent in 0..votes.tables.size {
    if control.votes_for(:company(parent), company, person, controls, rank) {
      members.has(:company(parent))
    }
  } by {
    if controls[parent] is some(found) {
      pools_no_more(votes, members, later, controls, person, parent, found.rank)
      prove votes.give_control(members, parent)
    }
  }

  prove every holder: Holder {
    if is_outsider(holder, table, company, members) {
      not control.votes_for(holder, company, person, controls, rank)
    }
  }

  shares_out(votes, members, company)
  outsiders_keep_votes(table, grown, company, members, table.held.size)
  prove first_outside_votes(table, table, company, members, table.held.size)
    == outside_votes(table, table, company, members)
  prove first_outside_votes(grown, table, company, members, table.held.size)
    == outside_votes(grown, table, company, members)
  prove outside_votes(table, table, company, members)
    <= outside_votes(grown, table, company, members)
  prove pooled(grown, company, person, controls, rank)
      + outside_votes(grown, table, company, members)
    <= grown.held.values().sum() - (grown.held.get(:company(company)) else 0)
}

// Someone who can cast votes in the company today, and isn't a member.
spec fn is_outsider(holder: Holder, today: CapTable, company: Size, members: [Holder]) -> Bool {
  today.held.has(holder) and holder != :company(company) and not members.has(holder)
}

spec fn outside_votes(table: CapTable, today: CapTable, company: Size, members: [Holder]) -> Int {
  table.held.entry_list()
    .sum(entry => if is_outsider(entry.key, today, company, members) { entry.value } else { 0 })
}

proof fn shares_out(votes: Votes, members: [Holder], company: Size) {
  require company < votes.tables.size

  spec table = votes.tables[company]
  spec excused = if votes.is_exempt[company] { table.total - table.held.values().sum() } else { 0 }
  claim outside_votes(table, table, company, members) >= 0
  claim votes.cast_by(members, company) + outside_votes(table, table, company, members) + excused
    == castable(table, company)
}

// The same, for the outsiders among the first `count` of today's holders.
spec fn first_outside_votes(
  table: CapTable,
  today: CapTable,
  company: Size,
  members: [Holder],
  count: Int,
) -> Int {
  require 0 <= count <= today.held.size

  table.held.entry_list().sum(entry => {
    is_counted = today.held.keys()[..count].has(entry.key)
    if is_counted and is_outsider(entry.key, today, company, members) { entry.value } else { 0 }
  })
}

proof fn one_more_outsider(
  table: CapTable,
  today: CapTable,
  company: Size,
  members: [Holder],
  at: Int,
) {
  require 0 <= at < today.held.size

  spec holder = today.held.keys()[at]
  claim first_outside_votes(table, today, company, members, at + 1)
    == first_outside_votes(table, today, company, members, at)
      + if is_outsider(holder, today, company, members) { table.held.get(holder) else 0 } else { 0 }

  prove not today.held.keys()[..at].has(holder)
  prove today.held.keys()[..at + 1] == today.held.keys()[..at] + [holder]
}

proof fn outsiders_keep_votes(
  today: CapTable,
  later: CapTable,
  company: Size,
  members: [Holder],
  count: Int,
) {
  require keeps_holdings(today, later), 0 <= count <= today.held.size
  claim first_outside_votes(today, today, company, members, count)
    <= first_outside_votes(later, today, company, members, count)

  if count == 0 { return }
  outsiders_keep_votes(today, later, company, members, count - 1)
  one_more_outsider(today, today, company, members, count - 1)
  one_more_outsider(later, today, company, members, count - 1)
}
