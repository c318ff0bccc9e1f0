// How the reports show the gaps in what's known of the customer's capital.
import ./fraction { total }
import ./portions { Portion, portion }
import ./register { Party, Structure }
import ./stakes { Stakes }
import ./structure { CapTable }

// Where some of the unexplained portion stops, which is where an analyst has to look next.
pub data Gap { company: Party, reason: GapReason, stake: Portion }

pub type GapReason = unrecorded_holders | no_capital | closed_loop

// Describes the gap at each company in `order`.
pub fn list_gaps(group: Structure, found: Stakes, order: [Size]) -> List<Gap> {
  claim total(result.map(gap => gap.stake.fraction))
    .equals(found.over_whole(order.sum(at => stakes.value_at(found.gaps, at))))

  var gaps = List<Gap>()
  for at, company in order {
    invariant gaps.size == at
    invariant every done, gap in gaps {
      gap.stake.fraction.equals(found.over_whole(stakes.value_at(found.gaps, order[done])))
    }

    gaps.push(Gap {
      company: group.companies[company],
      reason: reason_for_gap(group.tables[company]),
      stake: portion(found.gap_at(company)),
    })
  }

  proof stakes.total_over(
    found.whole.value(),
    found.gaps,
    order,
    gaps.map(gap => gap.stake.fraction),
  )
  gaps
}

// A company whose capital is all recorded only has a gap if it's in a closed loop.
fn reason_for_gap(table: CapTable) -> GapReason {
  if table.total == 0 { return :no_capital }
  if table.unrecorded() > 0 { :unrecorded_holders } else { :closed_loop }
}
