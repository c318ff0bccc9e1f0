// Exact fractions of any size, from 0 up.
import big { Nat }
import ./ratio { Ratio }

// It's always in lowest terms, so `==` compares values.
pub type Fraction { pub readonly numerator: Nat, pub readonly denominator: Nat }
  claim @denominator.value() > 0

// It prints as "2/3", and a whole number as "1/1", so that a client has one form to read.
pub Fraction is Shown, FromText {
  fn text(self) -> Text { "{@numerator}/{@denominator}" }

  // No route reads a fraction. But JSON only writes a type as its text if that type is FromText,
  // which requires this.
  fn read(text: Str) -> Fraction? {
    (top, bottom) = text.cut('/')
    denominator = try Nat.parse_decimal(try bottom)
    if denominator.is_zero() { return none }
    Fraction(try Nat.parse_decimal(top), denominator)
  }
}

pub spec fn Fraction.ratio(self) -> Ratio {
  Ratio { top: @numerator.value(), bottom: @denominator.value() }
}

pub spec fn Fraction.equals(self, other: Ratio) -> Bool { @ratio().equals(other) }

pub spec fn total(parts: [Fraction]) -> Ratio {
  claim result.bottom > 0

  last = parts.last() else return Ratio { top: 0, bottom: 1 }
  total(parts[..parts.size - 1]).plus(last.ratio())
}

pub fn Fraction.new(numerator: Nat, denominator: Nat) -> Fraction {
  require not denominator.is_zero()
  claim result.equals(Ratio { top: numerator.value(), bottom: denominator.value() })

  common = numerator.gcd(denominator)
  Fraction {
    numerator: exact_quotient(numerator, common),
    denominator: exact_quotient(denominator, common),
  }
}

pub fn zero() -> Fraction {
  claim result.numerator.value() == 0

  Fraction { numerator: Nat.zero(), denominator: Nat.from_u64(1) }
}

pub fn one() -> Fraction {
  claim result.numerator.value() == result.denominator.value()

  Fraction { numerator: Nat.from_u64(1), denominator: Nat.from_u64(1) }
}

pub fn Fraction.is_zero(self) -> Bool { @numerator.is_zero() }

pub fn Fraction.is_above(self, other: Fraction) -> Bool {
  claim result == @ratio().exceeds(other.ratio())

  @numerator.mul(other.denominator).compare(other.numerator.mul(@denominator)) > 0
}

pub fn Fraction.add(self, other: Fraction) -> Fraction {
  claim result.equals(@ratio().plus(other.ratio()))

  common = least_common_multiple(@denominator, other.denominator)
  (mine, theirs) = (@numerator_over(common), other.numerator_over(common))
  proof ratio.same_sum(@ratio(), other.ratio(), mine.value(), theirs.value(), common.value())
  Fraction(mine.add(theirs), common)
}

// Returns none if `other` is larger.
pub fn Fraction.checked_sub(self, other: Fraction) -> Fraction? {
  claim (result is none) == other.ratio().exceeds(@ratio())
  claim if result is some(rest) { rest.equals(@ratio().minus(other.ratio())) }

  common = least_common_multiple(@denominator, other.denominator)
  (mine, theirs) = (@numerator_over(common), other.numerator_over(common))
  proof ratio.same_order(other.ratio(), @ratio(), theirs.value(), mine.value(), common.value())
  proof ratio.same_sum(@ratio(), other.ratio(), mine.value(), theirs.value(), common.value())
  Fraction(try mine.checked_sub(theirs), common)
}

// It cancels before it multiplies, which is far cheaper when one of the two is short.
pub fn Fraction.mul(self, other: Fraction) -> Fraction {
  claim result.equals(@ratio().times(other.ratio()))

  left = Fraction(@numerator, other.denominator)
  right = Fraction(other.numerator, @denominator)
  Fraction {
    numerator: left.numerator.mul(right.numerator),
    denominator: left.denominator.mul(right.denominator),
  }
}

pub fn Fraction.reciprocal(self) -> Fraction {
  require not @is_zero()
  claim result.equals(Ratio { top: @denominator.value(), bottom: @numerator.value() })

  Fraction { numerator: @denominator, denominator: @numerator }
}

// `denominator` has to be a multiple of this fraction's own.
pub fn Fraction.numerator_over(self, denominator: Nat) -> Nat {
  claim result.value() * @denominator.value() == @numerator.value() * denominator.value()

  @numerator.mul(exact_quotient(denominator, @denominator))
}

pub fn least_common_multiple(a: Nat, b: Nat) -> Nat { a.mul(exact_quotient(b, a.gcd(b))) }

fn exact_quotient(dividend: Nat, divisor: Nat) -> Nat {
  claim divisor.value() > 0 and result.value() * divisor.value() == dividend.value()

  division = dividend.div_rem(divisor) else panic("the divisor isn't zero")
  if not division.remainder.is_zero() { panic("the divisor is a factor") }
  division.quotient
}
