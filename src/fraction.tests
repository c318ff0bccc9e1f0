fn of(numerator: Int, denominator: Int) -> Fraction {
  Fraction(Nat.from_u64(u64(numerator)), Nat.from_u64(u64(denominator)))
}

expect "{of(6, 8)} {of(0, 5)} {of(7, 7)}" == "3/4 0/1 1/1"
expect Fraction.read("6/8") == of(3, 4)
expect ["", "3", "3/0", "-3/4", "3/4/5"].all(text => Fraction.read(text) is none)

type Numerator = Int where 0 <= it <= 100_000
type Denominator = Int where 1 <= it <= 100_000

test "arithmetic agrees with the school rules, in lowest terms" (
  a: Numerator,
  b: Denominator,
  c: Numerator,
  d: Denominator,
) {
  (x, y) = (of(a, b), of(c, d))
  expect x.add(y) == of(a * d + c * b, b * d)
  expect x.mul(y) == of(a * c, b * d)
  expect x.is_above(y) == (a * d > c * b)
  expect x.checked_sub(y) == if a * d >= c * b { some(of(a * d - c * b, b * d)) } else { none }
  if a > 0 { expect x.reciprocal() == of(b, a) }
}

test "nothing is rounded, however long the numbers get" {
  var power = one()
  for _ in 0..100 { power = power.mul(of(2, 3)) }
  expect "{power}"
    == "1267650600228229401496703205376/515377520732011331036461129765621272702107522001"
  expect one().checked_sub(power)?.add(power) == one()
}
