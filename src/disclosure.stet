// What calls for disclosure.
import big { Nat }
import ./fraction { Fraction }
import ./ratio { Ratio }
import ./structure { Amount, nat }

pub type Percent = Decimal(4)
pub type Threshold = Percent where 0 < it <= 100

// A Percent's units are ten-thousandths of a percent.
const units_in_whole = 1_000_000

// This applies until a reviewer sets another.
pub const default_threshold: Threshold = 25

pub fn must_disclose(stake: Fraction, threshold: Threshold) -> Bool {
  claim result
    == (100 * 10_000 * stake.numerator.value() >= threshold.units * stake.denominator.value())

  // No threshold lets a sole owner go unnamed, or names someone who owns nothing.
  claim if stake.numerator.value() == stake.denominator.value() { result }
  claim if stake.numerator.value() == 0 { not result }

  reaches(stake.numerator, stake.denominator, threshold)
}

fn reaches(part: Nat, whole: Nat, threshold: Threshold) -> Bool {
  needed = whole.mul(Nat.from_u64(u64(threshold.units)))
  part.mul(Nat.from_u64(units_in_whole)).compare(needed) >= 0
}

pub type Reason = stake | votes | control

// A person's say in the customer. Their bloc has their own votes, and their companies'.
pub data VotingPower { bloc: Amount, total_votes: Amount, has_control: Bool }

// The list has each reason that applies, once, in the order that they're declared.
pub spec fn are_reasons(
  listed: [Reason],
  stake: Ratio,
  power: VotingPower,
  threshold: Threshold,
) -> Bool {
  needed = Ratio { top: threshold.units, bottom: 100 * 10_000 }
  share_of_votes = Ratio { top: power.bloc, bottom: power.total_votes }
  listed.has(:stake) == (not needed.exceeds(stake))
    and listed.has(:votes) == (power.bloc > 0 and not needed.exceeds(share_of_votes))
    and listed.has(:control) == power.has_control
    and every at in 1..listed.size { Int(listed[at - 1]) < Int(listed[at]) }
}

// The stake is a numerator over `whole`, since reducing everyone's would be slow.
pub fn reasons(stake: Nat, whole: Nat, power: VotingPower, threshold: Threshold) -> List<Reason> {
  claim are_reasons(result, Ratio { top: stake.value(), bottom: whole.value() }, power, threshold)

  var found = List<Reason>()
  if reaches(stake, whole, threshold) { found.push(:stake) }
  if power.bloc > 0 and reaches(nat(power.bloc), nat(power.total_votes), threshold) {
    found.push(:votes)
  }

  if power.has_control { found.push(:control) }
  found
}

// It rounds down, so a stake that's just short of a threshold is never shown as reaching it.
pub fn percent(stake: Fraction) -> Percent {
  claim every threshold: Threshold { (result >= threshold) == must_disclose(stake, threshold) }

  scaled = stake.numerator.mul(Nat.from_u64(units_in_whole))
  division = scaled.div_rem(stake.denominator) else panic("a denominator isn't zero")
  Percent.units(division.quotient.to_integer().to_int() else panic("a stake is at most one"))
}
