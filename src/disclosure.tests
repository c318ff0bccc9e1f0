fn of(numerator: u64, denominator: u64) -> Fraction {
  Fraction(Nat.from_u64(numerator), Nat.from_u64(denominator))
}

expect must_disclose(of(1, 4), 25) and not must_disclose(of(249_999_999_999, 1_000_000_000_000), 25)
expect must_disclose(of(1, 3), 33.3333) and not must_disclose(of(1, 3), 33.3334)
expect percent(of(2, 3)) == 66.6666 and percent(of(1, 1)) == 100

fn reasons_by_votes(bloc: Amount, total_votes: Amount) -> List<Reason> {
  reasons(nat(0), nat(1), VotingPower { bloc, total_votes, has_control: false }, 25)
}

test "a bloc has to reach the threshold exactly, and to have a vote" {
  quarter: Amount = 250_000_000_000_000_000_000
  expect reasons_by_votes(quarter, 4 * quarter) == [:votes]
  expect reasons_by_votes(quarter, 4 * quarter + 1) == []
  expect reasons_by_votes(0, 0) == []
}
