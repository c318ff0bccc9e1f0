// How the reports show a part of the customer.
import ./disclosure { Percent }
import ./fraction { Fraction }

// The fraction is exact, and the percentage is rounded down.
pub data Portion { fraction: Fraction, percent: Percent }

pub fn portion(part: Fraction) -> Portion {
  Portion { fraction: part, percent: disclosure.percent(part) }
}
