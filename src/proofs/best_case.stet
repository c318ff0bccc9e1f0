// What a Pool keeps true as it counts one holder after another.
part of best_case

spec fn votes_of(holder: Holder, company: Size, tables: [CapTable]) -> Int {
  if company >= tables.size or holder == :company(company) { return 0 }
  tables[company].held.get(holder) else 0
}

spec fn listed(holdings: Holdings, holder: Holder, company: Size) -> Int {
  if holdings.get(holder) is some(held) { held.get(company) else 0 } else { 0 }
}

spec fn are_holdings(holdings: Holdings, tables: [CapTable]) -> Bool {
  every holder: Holder {
    every company: Size {
      listed(holdings, holder, company) == votes_of(holder, company, tables)
    }
  }
}

// Its lists go by the companies, and no majority has been missed.
spec fn Pool.fits(self, votes: Votes) -> Bool {
  @cast.size == votes.tables.size
    and @is_controlled.size == votes.tables.size
    and (every company in @waiting { company < votes.tables.size })
    and every at in 0..votes.tables.size {
      @is_controlled[at] or 2 * @cast[at] <= castable(votes.tables[at], at)
    }
}

// A company is a member, waiting or free of control, and only one of those.
spec fn Pool.waiting_or_free(self, company: Size) -> Int {
  is_controlled = company < @is_controlled.size and @is_controlled[company]
  @waiting.count(each => each == company) + if is_controlled { 0 } else { 1 }
}

spec fn Pool.is_counted_at(self, company: Size, votes: Votes) -> Bool {
  company < min(@cast.size, @is_controlled.size)
    and @cast[company] == votes.cast_by(@members, company)
    and @is_controlled[company] == votes.give_control(@members, company)
    and @waiting_or_free(company) == if @members.has(:company(company)) { 0 } else { 1 }
}

spec fn Pool.is_counted(self, votes: Votes) -> Bool {
  @fits(votes)
    and votes.bear_out(@members)
    and every company in 0..votes.tables.size { @is_counted_at(company, votes) }
}

spec fn Pool.has_gained(self, gain: Int, before: Pool, company: Size, votes: Votes) -> Bool {
  company < min(@cast.size, @is_controlled.size)
    and company < min(before.cast.size, before.is_controlled.size)
    and company < votes.tables.size
    and @cast[company] == before.cast[company] + gain
    and @is_controlled[company]
      == (before.is_controlled[company]
        or 2 * @cast[company] > castable(votes.tables[company], company))
}

proof fn one_more_member(votes: Votes, members: [Holder], holder: Holder, company: Size) {
  require not members.has(holder)
  claim votes.cast_by(members + [holder], company)
    == votes.cast_by(members, company) + votes_of(holder, company, votes.tables)
}

proof fn stays_counted(before: Pool, after: Pool, holder: Holder, votes: Votes) {
  require before.is_counted(votes), after.fits(votes), after.members == before.members + [holder]
  require not before.members.has(holder)
  require if holder is :company(company) { votes.give_control(before.members, company) }
  require every at in 0..votes.tables.size {
    after.has_gained(votes_of(holder, at, votes.tables), before, at, votes)
      and after.waiting_or_free(at)
        == before.waiting_or_free(at) - if holder == :company(at) { 1 } else { 0 }
  }

  claim after.is_counted(votes)

  prove every at in 0..votes.tables.size { after.is_counted_at(at, votes) } by {
    one_more_member(votes, before.members, holder, at)
  }
}
