// Exact fractions, for densities.

// A fraction is always in lowest terms, so `==` compares values.
pub data Fraction { numerator: Int, denominator: Int }
  where numerator >= 0, denominator > 0, numerator.gcd(denominator) == 1

// Prints as "7/3", or as "2" for a whole number.
Fraction is Shown {
  fn text(self) -> Text {
    if @denominator == 1 { "{@numerator}" } else { "{@numerator}/{@denominator}" }
  }
}

// Returns numerator / denominator in lowest terms.
pub fn Fraction.new(numerator: Int, denominator: Int) -> Fraction {
  require numerator >= 0, denominator > 0
  claim result.numerator * denominator == numerator * result.denominator
  claim never panics

  divisor = numerator.gcd(denominator)
  proof is_lowest(numerator, denominator, divisor, numerator / divisor, denominator / divisor)

  // allow(slow-guard): the `where` stays for callers who build a Fraction, and a gcd is quick.
  Fraction { numerator: numerator / divisor, denominator: denominator / divisor }
}

// Compares two fractions exactly.
pub fn Fraction.is_below(self, other: Fraction) -> Bool {
  claim result == (@numerator * other.denominator < other.numerator * @denominator)

  i128(@numerator) * other.denominator < i128(other.numerator) * @denominator
}

// An approximation, for display. Different fractions can have the same one.
pub fn Fraction.to_float(self) -> F64 { F64(@numerator) / F64(@denominator) }

// Whether this is exactly the weight divided by the number of nodes.
pub spec fn is_density(density: Fraction, weight: Int, nodes: [Int]) -> Bool {
  density.numerator * nodes.size == weight * density.denominator
}

proof fn is_lowest(numerator: Int, denominator: Int, divisor: Int, top: Int, bottom: Int) {
  require 0 <= top <= numerator <= Int.max_value(), 0 < bottom <= denominator <= Int.max_value()
  require divisor == numerator.gcd(denominator)
  require top * divisor == numerator, bottom * divisor == denominator
  claim top.gcd(bottom) == 1

  common = top.gcd(bottom)
  larger = divisor * common
  prove top == top / common * common and bottom == bottom / common * common
  prove numerator % larger == 0 and denominator % larger == 0

  // Every common divisor divides the greatest, so this one is no larger after all.
  prove divisor % larger == 0
}

pub proof fn order_is_transitive(low: Fraction, middle: Fraction, high: Fraction) {
  require not middle.is_below(low), not high.is_below(middle)
  claim not high.is_below(low)
  claim low.is_below(high) == (low.is_below(middle) or middle.is_below(high))
}

pub proof fn one_lowest_form(first: Fraction, second: Fraction) {
  require first.numerator * second.denominator == second.numerator * first.denominator
  claim first == second

  no_lower_form(first, second.numerator, second.denominator)
  no_lower_form(second, first.numerator, first.denominator)
}

// A lower form would either give the fraction a common divisor, or leave a remainder that's lower
// still.
proof fn no_lower_form(fraction: Fraction, top: Int, bottom: Int) {
  require bottom > 0, top * fraction.denominator == fraction.numerator * bottom
  decreases bottom
  claim bottom >= fraction.denominator

  Fraction { numerator, denominator } = fraction
  if bottom < denominator {
    times = denominator / bottom
    if denominator % bottom > 0 {
      no_lower_form(fraction, numerator - times * top, denominator - times * bottom)
    } else {
      prove times > 1 and denominator == times * bottom
      prove numerator % times == 0 and denominator % times == 0

      // That can't be, since their greatest common divisor is 1.
      prove numerator.gcd(denominator) % times == 0
    }
  }
}
