// Who holds which shares, as plain values.
import big { Integer, Nat }
import graph { Graph }
import ./fraction { Fraction }

// A count of shares. The limit keeps it exact for clients that read JSON numbers as floats.
pub type Shares = Int where 1 <= it <= 1_000_000_000_000_000

// How much of a company's votes or capital one share carries, next to a share of another class.
pub type Weight = Int where 0 <= it <= 1_000_000

// People and companies go by their positions in a report's lists.
pub type Holder = person(Size) | company(Size)

// The position of the company that a report is about.
pub const customer: Size = 0

pub data Holding { holder: Holder, shares: Shares }

pub data ShareClass {
  issued: Shares,
  votes_per_share: Weight,
  capital_per_share: Weight,
  holdings: List<Holding>,
} where holdings.sum(holding => holding.shares) <= issued

// What a share gives its holder. Stakes go by capital, and control by votes.
pub type Right = votes | capital

fn ShareClass.weight(self, right: Right) -> Weight {
  claim if right is :votes { result == @votes_per_share }
  claim if right is :capital { result == @capital_per_share }

  match right {
    :votes => @votes_per_share
    :capital => @capital_per_share
  }
}

// Shares times their weight.
pub type Amount = i128 where it >= 0

pub fn nat(amount: Amount) -> Nat {
  claim result.value() == amount

  Integer.from_i128(amount).magnitude
}

// Who has a company's votes, or its capital, over all of its classes. What `held` leaves of `total`
// has no recorded holder.
pub type CapTable { pub readonly total: Amount = 0, pub readonly held: Map<Holder, Amount> = Map() }
  claim @held.values().sum() <= @total
  claim every _, amount in @held { amount > 0 }

pub fn CapTable.unrecorded(self) -> Amount { @total - @held.values().sum() }

pub fn CapTable.share(self, holder: Holder) -> Fraction {
  Fraction(nat(@held.get(holder) else panic("it's a recorded holder")), nat(@total))
}

// Has an edge from each company to each company that holds it.
pub fn holder_graph(tables: [CapTable]) -> Graph {
  Graph.of(tables, (edges, table) => {
    for holder, _ in table.held {
      if holder is :company(parent) { edges.add(parent) }
    }
  })
}

spec fn shares_of(holder: Holder, holdings: [Holding]) -> Int {
  holdings.sum(holding => if holding.holder == holder { holding.shares } else { 0 })
}

pub fn cap_table(classes: [ShareClass], right: Right) -> CapTable {
  claim result.total == classes.sum(class => class.issued * class.weight(right))
  claim every holder: Holder {
    (result.held.get(holder) else 0)
      == classes.sum(class => shares_of(holder, class.holdings) * class.weight(right))
  }

  var table = CapTable {}
  for class in classes { table.add(class, class.weight(right)) }
  table
}

fn CapTable.add(edit self, class: ShareClass, weight: Weight) {
  claim @total == old @total + class.issued * weight
  claim every holder: Holder {
    (@held.get(holder) else 0)
      == ((old @held).get(holder) else 0) + shares_of(holder, class.holdings) * weight
  }

  if weight == 0 { return }
  @total += i128(class.issued) * weight
  for at, holding in class.holdings {
    invariant @held.values().sum()
      == (old @held).values().sum() + class.holdings[..at].sum(each => each.shares) * weight
    invariant every holder: Holder {
      (@held.get(holder) else 0)
        == ((old @held).get(holder) else 0) + shares_of(holder, class.holdings[..at]) * weight
    }

    @held[holding.holder] = (@held.get(holding.holder) else 0) + i128(holding.shares) * weight
  }
}
