import random
import ./samples { Sketch }
import ./structure { Holder }

// A sample group, whose votes may be held quite differently from its capital.
type Case {
  capital: List<CapTable>,
  votes: List<CapTable>,
  is_exempt: List<Bool>,
  person_count: Size,
  threshold: Threshold,
}

fn Case.draw(edit rng: random.Rng) -> Case {
  capital = Sketch { seed: u64(rng.below(1 << 40)) }.tables()
  apart = Sketch { seed: u64(rng.below(1 << 40)) }.tables()
  is_exempt = List.filled_by(capital.size, _ => rng.below(4) == 0)
  thresholds: List<Threshold> = [0.0001, 10, 25, 25, 33.3334, 50, 75, 100]
  Case {
    votes: if rng.below(2) == 0 { capital } else { apart },
    capital,
    is_exempt,
    person_count: samples.person_count,
    threshold: thresholds[rng.below(thresholds.size)],
  }
}

fn Case.report(self) -> Report {
  report(samples.group(@capital, @person_count), @votes, @is_exempt, @threshold)
}

// Enters another person and another company, and then gives some of the unrecorded shares of the
// companies that aren't exempt to anyone at all, which includes the company itself.
fn Case.with_more_holders(self, edit rng: random.Rng) -> Case {
  is_exempt = @is_exempt + [false]
  var rights = [@capital, @votes].map(tables => tables + [samples.company(4, [])])
  for edit tables in rights {
    for _ in 0..20 {
      at = rng.below(tables.size)
      if is_exempt[at] { continue }
      holder: Holder = if rng.below(2) == 0 {
        :person(rng.below(@person_count + 1))
      } else {
        :company(rng.below(tables.size))
      }

      shares = rng.below(Int(tables[at].unrecorded()) + 1)
      tables[at] = samples.with_holding(tables[at], holder, shares)
    }
  }

  Case {
    capital: rights[0],
    votes: rights[1],
    is_exempt,
    person_count: @person_count + 1,
    threshold: @threshold,
  }
}

fn names(entries: [Entry], person: Party) -> Bool { entries.any(entry => entry.person == person) }

test "more holders only add people whom the report warned of, and none if it was complete" (
  seed: u64,
) {
  var rng = random.new(seed)
  for _ in 0..30 {
    case = Case.draw(edit rng)
    earlier = case.report()
    for entry in case.with_more_holders(edit rng).report().disclose {
      if names(earlier.disclose, entry.person) { continue }
      expect not earlier.complete
      known = earlier.possible.first_where(each => each.person == entry.person)
      warned = known?.reasons else earlier.unknown_person
      expect entry.reasons.all(reason => warned.has(reason))
    }
  }
}

test "exemptions change nobody's disclosure, and only move gaps from open to excused" (seed: u64) {
  var rng = random.new(seed)
  for _ in 0..10 {
    case = Case.draw(edit rng)
    no_exemptions = List.filled(case.capital.size, false)
    (found, plain) = (case.report(), Case { ..case, is_exempt: no_exemptions }.report())
    expect found.disclose == plain.disclose
    expect plain.open.fraction == stakes.find(case.capital, case.person_count).unexplained()
    expect found.open.fraction.add(found.excused.fraction) == plain.open.fraction
    expect found.open_gaps == plain.open_gaps.filter(gap => not found.excused_gaps.has(gap))
    if plain.complete { expect found.complete }
  }
}

fn Report.shows_as_exempt(self, company: Party) -> Bool {
  @excused_gaps.any(gap => gap.company == company) or @excused_vote_gaps.has(company)
}

test "ending an exemption changes a report exactly when the report shows it" (seed: u64) {
  var rng = random.new(seed)
  for _ in 0..30 {
    case = Case.draw(edit rng)
    found = case.report()
    for at, company in samples.group(case.capital).companies {
      if not case.is_exempt[at] { continue }
      var is_exempt = copy case.is_exempt
      is_exempt[at] = false
      ended = Case { ..case, is_exempt }.report()
      expect (ended != found) == found.shows_as_exempt(company)
    }
  }
}
