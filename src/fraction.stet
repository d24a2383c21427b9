// Exact fractions of any size. Each generation multiplies a share's denominator, so an Int won't
// do.

import big { Nat }
import system

// A fraction that is 0 or more, in lowest terms.
pub type Fraction { pub readonly numerator: Nat, pub readonly denominator: Nat }
  claim @denominator.value() > 0

pub Fraction is Shown {
  fn text(self) -> Text {
    if @denominator == Nat.from_u64(1) { "{@numerator}" } else { "{@numerator}/{@denominator}" }
  }
}

pub Fraction is FromText {
  misfit = "must be a fraction, such as 1/8"

  fn read(text: Str) -> Fraction? {
    (top, bottom) = text.cut('/')
    numerator = try Nat.parse_decimal(top, system.no_limit)
    denominator = try Nat.parse_decimal(bottom else "1", system.no_limit)
    if denominator.is_zero() { return none }
    Fraction.new(numerator, denominator)
  }
}

// Whether this fraction is exactly `parts` out of `whole`.
pub spec fn Fraction.equals(self, parts: Int, whole: Int) -> Bool {
  @numerator.value() * whole == parts * @denominator.value()
}

pub fn Fraction.new(parts: Nat, whole: Nat) -> Fraction {
  require not whole.is_zero()
  claim result.equals(parts.value(), whole.value())

  common = parts.gcd(whole)
  Fraction {
    numerator: divided_exactly(parts, common),
    denominator: divided_exactly(whole, common),
  }
}

pub fn Fraction.zero() -> Fraction {
  Fraction { numerator: Nat.zero(), denominator: Nat.from_u64(1) }
}

pub fn Fraction.one() -> Fraction {
  Fraction { numerator: Nat.from_u64(1), denominator: Nat.from_u64(1) }
}

pub fn Fraction.is_one(self) -> Bool { @numerator == @denominator }

pub fn Fraction.is_zero(self) -> Bool { @numerator.is_zero() }

pub fn Fraction.exceeds_one(self) -> Bool { @numerator.compare(@denominator) > 0 }

// Words this fraction as an amount of land.
pub fn Fraction.of_the_plot(self) -> Text {
  if @is_one() { "the whole plot" } else { "{self} of the plot" }
}

pub fn Fraction.times(self, other: Fraction) -> Fraction {
  claim result.equals(
    @numerator.value() * other.numerator.value(),
    @denominator.value() * other.denominator.value(),
  )

  Fraction.new(@numerator.mul(other.numerator), @denominator.mul(other.denominator))
}

// Returns one of `count` equal parts of this fraction.
pub fn Fraction.divided_by(self, count: Size) -> Fraction {
  require count > 0
  claim result.equals(@numerator.value(), @denominator.value() * count)

  Fraction.new(@numerator, @denominator.mul(Nat.from_u64(u64(count))))
}

// Returns the quotient, or none if the division would leave a remainder.
pub fn exact_quotient(number: Nat, divisor: Nat) -> Nat? {
  claim if result is some(quotient) { quotient.value() * divisor.value() == number.value() }
  claim if divisor.value() > 0 { (result is none) == (number.value() % divisor.value() != 0) }

  division = try number.div_rem(divisor)
  if division.remainder.is_zero() { division.quotient } else { none }
}

// Divides by a common divisor. The library's `gcd` isn't proved, so this checks it.
pub fn divided_exactly(number: Nat, common_divisor: Nat) -> Nat {
  claim result.value() * common_divisor.value() == number.value()

  exact_quotient(number, common_divisor) else panic("a common divisor leaves no remainder")
}

// Several fractions, written over one denominator.
pub data Common { numerators: List<Nat>, denominator: Nat } where not denominator.is_zero()

// The denominator that this finds isn't always the least one.
pub fn over_common_denominator(fractions: [Fraction]) -> Common {
  claim result.numerators.size == fractions.size
  claim every i, fraction in fractions {
    fraction.equals(result.numerators[i].value(), result.denominator.value())
  }

  var denominator = Nat.from_u64(1)
  for fraction in fractions {
    if exact_quotient(denominator, fraction.denominator) is none {
      denominator = denominator.mul(fraction.denominator)
    }
  }

  numerators = fractions.map(fraction => fraction.numerator_over(denominator))
  Common { numerators, denominator }
}

fn Fraction.numerator_over(self, multiple: Nat) -> Nat {
  claim @equals(result.value(), multiple.value())

  @numerator.mul(divided_exactly(multiple, @denominator))
}
