// Amounts, and the one place where they're rounded.

pub type Euros = Decimal(2)

// An amount that an invoice may state. The format allows twelve digits before the point.
pub type Money = Euros where -999_999_999_999.99 <= it <= 999_999_999_999.99

// Quantities, prices and percentages may be finer than a cent.
pub type Fine = Decimal(6)
pub type Number = Fine where -999_999_999.999999 <= it <= 999_999_999.999999
pub type Percent = Fine where 0 <= it <= 100

// A result has more digits than the format allows.
pub data TooLarge {}

// A number of cents that hasn't been rounded yet, as a fraction.
pub data Exact { numerator: i128, denominator: i128 } where denominator >= 1

// Commercial rounding: to the nearest whole number, with a half going away from zero.
pub spec fn nearest(numerator: Int, denominator: Int) -> Int {
  require denominator >= 1

  if numerator >= 0 {
    (2 * numerator + denominator) / (2 * denominator)
  } else {
    -((denominator - 2 * numerator) / (2 * denominator))
  }
}

pub fn Exact.cents(self) -> i128 {
  claim result == nearest(@numerator, @denominator)

  @numerator.div_round(@denominator, :half_up) else never
}

// Returns none if the amount is too large for an invoice.
pub fn Exact.rounded(self) -> Money? {
  spec wanted = nearest(@numerator, @denominator)
  claim (result is none) == (wanted <= -100_000_000_000_000 or wanted >= 100_000_000_000_000)
  claim if result is some(amount) { amount.units == wanted }

  // Nobody gains or loses more than half a cent.
  claim if result is some(amount) {
    -@denominator <= 2 * (amount.units * @denominator - @numerator) <= @denominator
  }

  Money.of(Euros.units(try Int.of(@cents())))
}
