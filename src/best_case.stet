// The say that each person would have in the customer, if all of the missing votes were theirs.
part proofs/best_case, proofs/more_holders

import ./control { Control, castable, has_majority, pooled, total_votes }
import ./disclosure { VotingPower }
import ./structure { Amount, CapTable, Holder, customer, holder_graph }

// Each company's table of votes, and whether it's exempt.
pub data Votes { tables: [CapTable], is_exempt: [Bool] }
  where customer < tables.size and is_exempt.size == tables.size

fn Votes.have_a_gap_at(self, company: Size) -> Bool {
  @tables[company].unrecorded() > 0 or total_votes(@tables[company], company) == 0
}

fn Votes.are_missing_at(self, company: Size) -> Bool {
  not @is_exempt[company] and @have_a_gap_at(company)
}

// Returns the companies with missing votes, of the customer and those whose votes lead to it.
pub fn Votes.vote_gaps(self) -> List<Size> {
  @all_vote_gaps().filter(company => not @is_exempt[company])
}

// Returns the companies that would be among those if they weren't exempt.
pub fn Votes.excused_vote_gaps(self) -> List<Size> {
  @all_vote_gaps().filter(company => @is_exempt[company])
}

fn Votes.all_vote_gaps(self) -> List<Size> {
  has_a_say = holder_graph(@tables).reached([customer])
  List<Size>
    .filled_by(@tables.size, company => company)
    .filter(company => has_a_say[company] and @have_a_gap_at(company))
}

// The votes that some holders have between them in a company, with any that are missing there.
spec fn Votes.cast_by(self, members: [Holder], company: Size) -> Int {
  if company >= @tables.size { return 0 }
  table = @tables[company]
  missing = if @is_exempt[company] { 0 } else { table.total - table.held.values().sum() }
  missing + table.held.entry_list().sum(entry => {
    if entry.key != :company(company) and members.has(entry.key) { entry.value } else { 0 }
  })
}

spec fn Votes.give_control(self, members: [Holder], company: Size) -> Bool {
  if company >= @tables.size { return false }
  total = castable(@tables[company], company)
  2 * @cast_by(members, company) > total or (total == 0 and not @is_exempt[company])
}

// Each company among the members is controlled by those before it.
spec fn Votes.bear_out(self, members: [Holder]) -> Bool {
  opaque

  every at, member in members {
    if member is :company(company) { @give_control(members[..at], company) }
  }
}

// The members are the person, if there's one, and exactly the companies that control spreads to.
spec fn Votes.spread_to(self, members: [Holder], person: Size?) -> Bool {
  (every other: Size { members.has(:person(other)) == (person == other) })
    and @bear_out(members)
    and every company in 0..@tables.size {
      members.has(:company(company)) == @give_control(members, company)
    }
}

// A list of holders, which can be of any length.
spec data Members { holders: List<Holder> }

spec fn Votes.is_best_case(self, power: VotingPower, person: Size?) -> Bool {
  opaque

  any pool: Members {
    members = pool.holders
    @spread_to(members, person)
      and power.bloc == @cast_by(members, customer)
      and power.total_votes == castable(@tables[customer], customer)
      and power.has_control == members.has(:company(customer))
  }
}

// `unknown` is for someone who holds nothing.
pub data BestCases { people: List<VotingPower>, unknown: VotingPower }

// Everyone has at least what the missing votes give by themselves. So that's worked out once, and
// each person's own holdings are added to a copy of it.
pub fn find(votes: Votes, person_count: Size) -> BestCases {
  claim result.people.size == person_count
  claim every person, power in result.people { votes.is_best_case(power, person) }
  claim votes.is_best_case(result.unknown, none)

  holdings = by_holder(votes.tables)
  var unknown = Pool.of_missing(votes)
  unknown.spread(votes, holdings)

  var people = List<VotingPower>()
  for person in 0..person_count {
    invariant people.size == person

    var pool = copy unknown
    pool.add(:person(person), votes, holdings)
    pool.spread(votes, holdings)
    people.push(pool.power(votes, proof_only(person)))
  }

  BestCases { people, unknown: unknown.power(votes, proof_only(none)) }
}

// The votes that each holder can cast in each company.
type Holdings = Map<Holder, Map<Size, Amount>>

fn by_holder(tables: [CapTable]) -> Holdings {
  claim are_holdings(result, tables)

  var holdings = Holdings()
  for company, table in tables {
    invariant every each: Holder {
      every at: Size {
        listed(holdings, each, at) == if at < company { votes_of(each, at, tables) } else { 0 }
      }
    }

    for holder, votes in table.held {
      invariant every each: Holder {
        every at: Size {
          is_done = at < company or (at == company and not _rest.has(each))
          listed(holdings, each, at) == if is_done { votes_of(each, at, tables) } else { 0 }
        }
      }

      if holder != :company(company) { holdings.get_or_insert(holder, Map())[company] = votes }
    }
  }

  holdings
}

// A person and the companies that they control, who all vote together.
type Pool {
  // These two go by company.
  cast: List<Amount> = [],
  is_controlled: List<Bool> = [],
  // The holders whose votes are in `cast`, and the controlled companies whose votes aren't yet.
  members: ProofOnly<List<Holder>> = proof_only([]),
  waiting: List<Size> = [],
}

fn Pool.of_missing(votes: Votes) -> Pool {
  claim result.is_counted(votes) and result.members.size == 0

  var pool = Pool {}
  for company, table in votes.tables {
    invariant pool.cast.size == company and pool.is_controlled.size == company
    invariant pool.members.size == 0 and every at in pool.waiting { at < company }
    invariant every at in 0..company { pool.is_counted_at(at, votes) }

    are_missing = votes.are_missing_at(company)
    cast = if are_missing { table.unrecorded() } else { 0 }
    total = total_votes(table, company)
    is_controlled = are_missing and (total == 0 or 2 * cast > total)
    prove cast == votes.cast_by(pool.members, company)
    pool.cast.push(cast)
    pool.is_controlled.push(is_controlled)
    if is_controlled { pool.waiting.push(company) }
  }

  pool
}

fn Pool.spread(edit self, votes: Votes, holdings: Holdings) {
  proved require @is_counted(votes), are_holdings(holdings, votes.tables)
  claim @is_counted(votes) and @waiting.is_empty()
  claim every person: Size {
    @members.has(:person(person)) == (old @members).has(:person(person))
  }

  while not @waiting.is_empty() {
    invariant @is_counted(votes)
    invariant every person: Size {
      @members.has(:person(person)) == (old @members).has(:person(person))
    }

    spec before = self
    company = @waiting.remove(@waiting.size - 1)
    @count(:company(company), votes, holdings)
    proof stays_counted(before, self, :company(company), votes)
  }
}

fn Pool.add(edit self, holder: Holder, votes: Votes, holdings: Holdings) {
  proved require @is_counted(votes), are_holdings(holdings, votes.tables)
  proved require holder is :person(_), not @members.has(holder)
  claim @is_counted(votes) and @members == old @members + [holder]

  spec before = self
  @count(holder, votes, holdings)
  proof stays_counted(before, self, holder, votes)
}

// Adds a holder's votes, and takes control of each company in which that makes a majority.
fn Pool.count(edit self, holder: Holder, votes: Votes, holdings: Holdings) {
  proved require are_holdings(holdings, votes.tables), @fits(votes)
  claim @members == old @members + [holder] and @fits(votes)
  claim every at in 0..votes.tables.size {
    @has_gained(votes_of(holder, at, votes.tables), old self, at, votes)
      and @waiting_or_free(at) == (old self).waiting_or_free(at)
  }

  if holdings.get(holder) is some(held) {
    for company, amount in held {
      invariant @fits(votes)
      invariant every at in 0..votes.tables.size {
        @has_gained(if _rest.has(at) { 0 } else { held.get(at) else 0 }, old self, at, votes)
      }

      invariant every at in 0..votes.tables.size {
        @waiting_or_free(at) == (old self).waiting_or_free(at)
      }

      @cast[company] += amount
      if not @is_controlled[company]
          and 2 * @cast[company] > total_votes(votes.tables[company], company) {
        @is_controlled[company] = true
        @waiting.push(company)
      }
    }
  }

  @members = proof_only(@members + [holder])
}

fn Pool.power(self, votes: Votes, person: ProofOnly<Size?>) -> VotingPower {
  proved require @is_counted(votes), @waiting.is_empty()
  proved require every other: Size { @members.has(:person(other)) == (person == other) }
  claim votes.is_best_case(result, person)

  prove votes.spread_to(@members, person)
  VotingPower {
    bloc: @cast[customer],
    total_votes: total_votes(votes.tables[customer], customer),
    has_control: @is_controlled[customer],
  }
}
