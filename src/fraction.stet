// Exact fractions of any size, from 0 up.
import big { Nat }

// It's always in lowest terms, so `==` compares values.
pub type Fraction { pub readonly numerator: Nat, pub readonly denominator: Nat }
  claim @denominator.value() > 0

// It prints as "2/3", and a whole number as "1/1", so that a client has one form to read.
pub Fraction is Shown {
  fn text(self) -> Text { "{@numerator}/{@denominator}" }
}

pub fn Fraction.new(numerator: Nat, denominator: Nat) -> Fraction {
  require not denominator.is_zero()
  claim result.numerator.value() * denominator.value()
    == numerator.value() * result.denominator.value()

  common = numerator.gcd(denominator)
  Fraction {
    numerator: exact_quotient(numerator, common),
    denominator: exact_quotient(denominator, common),
  }
}

pub fn zero() -> Fraction {
  Fraction { numerator: Nat.zero(), denominator: Nat.from_u64(1) }
}

pub fn one() -> Fraction {
  Fraction { numerator: Nat.from_u64(1), denominator: Nat.from_u64(1) }
}

pub fn Fraction.is_zero(self) -> Bool { @numerator.is_zero() }

pub fn Fraction.is_above(self, other: Fraction) -> Bool {
  @numerator.mul(other.denominator).compare(other.numerator.mul(@denominator)) > 0
}

pub fn Fraction.add(self, other: Fraction) -> Fraction {
  common = least_common_multiple(@denominator, other.denominator)
  Fraction(@numerator_over(common).add(other.numerator_over(common)), common)
}

// Returns none if `other` is larger.
pub fn Fraction.checked_sub(self, other: Fraction) -> Fraction? {
  common = least_common_multiple(@denominator, other.denominator)
  Fraction(try @numerator_over(common).checked_sub(other.numerator_over(common)), common)
}

// It cancels before it multiplies, which is far cheaper when one of the two is short.
pub fn Fraction.mul(self, other: Fraction) -> Fraction {
  left = Fraction(@numerator, other.denominator)
  right = Fraction(other.numerator, @denominator)
  Fraction {
    numerator: left.numerator.mul(right.numerator),
    denominator: left.denominator.mul(right.denominator),
  }
}

pub fn Fraction.reciprocal(self) -> Fraction {
  require not @is_zero()

  Fraction { numerator: @denominator, denominator: @numerator }
}

// `denominator` has to be a multiple of this fraction's own.
pub fn Fraction.numerator_over(self, denominator: Nat) -> Nat {
  @numerator.mul(exact_quotient(denominator, @denominator))
}

pub fn least_common_multiple(a: Nat, b: Nat) -> Nat { a.mul(exact_quotient(b, a.gcd(b))) }

fn exact_quotient(dividend: Nat, divisor: Nat) -> Nat {
  claim divisor.value() > 0 and result.value() * divisor.value() == dividend.value()

  division = dividend.div_rem(divisor) else panic("the divisor isn't zero")
  if not division.remainder.is_zero() { panic("the divisor is a factor") }
  division.quotient
}
