// The say that each person would have in the customer, if all of the missing votes were theirs.
import ./control { total_votes }
import ./disclosure { VotingPower }
import ./look_through
import ./structure { Amount, CapTable, Holder, customer }

// Each company's table of votes, and whether it's exempt.
pub data Votes { tables: List<CapTable>, is_exempt: List<Bool> }
  where customer < tables.size and is_exempt.size == tables.size

fn Votes.are_missing_at(self, company: Size) -> Bool {
  table = @tables[company]
  not @is_exempt[company] and (table.unrecorded() > 0 or total_votes(table, company) == 0)
}

// Returns the companies with missing votes, of the customer and those whose votes lead to it.
pub fn Votes.gaps(self) -> List<Size> {
  has_a_say = look_through.holder_graph(@tables).reached([customer])
  List<Size>
    .filled_by(@tables.size, company => company)
    .filter(company => has_a_say[company] and @are_missing_at(company))
}

// `unknown` is for someone who holds nothing.
pub data BestCases { people: List<VotingPower>, unknown: VotingPower }

// Everyone has at least what the missing votes give by themselves. So that's worked out once, and
// each person only costs what their own holdings add to it.
pub fn find(votes: Votes, person_count: Size) -> BestCases {
  claim result.people.size == person_count

  holdings = by_holder(votes.tables)
  var unknown = Pool.of_missing(votes)
  unknown.spread(votes, holdings)

  var people = List<VotingPower>()
  for person in 0..person_count {
    var pool = copy unknown
    pool.members.push(:person(person))
    pool.spread(votes, holdings)
    people.push(pool.power(votes))
  }

  BestCases { people, unknown: unknown.power(votes) }
}

// The votes that each holder can cast in each company.
type Holdings = Map<Holder, Map<Size, Amount>>

fn by_holder(tables: [CapTable]) -> Holdings {
  var holdings = Holdings()
  for company, table in tables {
    for holder, votes in table.held {
      if holder != :company(company) { holdings.get_or_insert(holder, Map())[company] = votes }
    }
  }

  holdings
}

// A person and the companies that they control, who all vote together.
type Pool {
  members: List<Holder>,
  // How many of the members have had their votes added to `cast`.
  counted: Size = 0,
  // These two go by company.
  cast: List<Amount>,
  is_controlled: List<Bool>,
}

fn Pool.of_missing(votes: Votes) -> Pool {
  var pool = Pool { members: [], cast: [], is_controlled: [] }
  for company, table in votes.tables {
    are_missing = votes.are_missing_at(company)
    cast = if are_missing { table.unrecorded() } else { 0 }
    total = total_votes(table, company)
    is_controlled = are_missing and (total == 0 or 2 * cast > total)
    pool.cast.push(cast)
    pool.is_controlled.push(is_controlled)
    if is_controlled { pool.members.push(:company(company)) }
  }

  pool
}

// Counts each member's votes, and takes in each company in which they come to a majority.
fn Pool.spread(edit self, votes: Votes, holdings: Holdings) {
  while @counted < @members.size {
    if holdings.get(@members[@counted]) is some(held) {
      for company, amount in held {
        @cast[company] += amount
        if not @is_controlled[company]
            and 2 * @cast[company] > total_votes(votes.tables[company], company) {
          @is_controlled[company] = true
          @members.push(:company(company))
        }
      }
    }

    @counted += 1
  }
}

fn Pool.power(self, votes: Votes) -> VotingPower {
  VotingPower {
    bloc: @cast[customer],
    total_votes: total_votes(votes.tables[customer], customer),
    has_control: @is_controlled[customer],
  }
}
