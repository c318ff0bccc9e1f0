import big { Nat }
import ./samples { Sketch }

// Reads a fraction back as a client would.
fn Portion.exact(self) -> Fraction {
  printed = json.parse(json.encode(@fraction)).root().text() catch _ { panic("it's a string") }
  [top, bottom] = printed.split('/').list() else panic("a fraction has one slash")
  Fraction(
    Nat.parse_decimal(top) else panic("it's digits"),
    Nat.parse_decimal(bottom) else panic("it's digits"),
  )
}

fn sum_of(portions: [Portion]) -> Fraction {
  var sum = fraction.zero()
  for each in portions { sum = sum.add(each.exact()) }
  sum
}

test "the printed stakes and gaps total exactly one" (sketch: Sketch, threshold: Threshold) {
  found = report(sketch.structure(), threshold, 3)
  expect sum_of(found.owners.map(owner => owner.stake)).add(found.unexplained.exact())
    == fraction.one()
  expect sum_of(found.gaps.map(gap => gap.stake)) == found.unexplained.exact()
  for at, owner in found.owners {
    expect owner.must_disclose == (owner.stake.percent >= threshold)
    expect sum_of(owner.chains.map(chain => chain.stake) + [owner.other_chains])
      == owner.stake.exact()
    expect not owner.stake.exact().is_zero()
    if at > 0 {
      expect not owner.stake.exact().is_above(found.owners[at - 1].stake.exact())
    }
  }
}
