// How one figure follows from others. Each operation is worked out exactly, and then rounded once.
import ./money { Exact, Money, Number, Percent, nearest }

// How many units a price is quoted for, which is often a hundred.
pub type PriceBase = Int where 1 <= it <= 999_999_999

pub data Pricing { quantity: Number, price: Number, per: PriceBase = 1 }

// An earlier figure that goes into a total, by its position.
pub data Operand { figure: Size, is_subtracted: Bool = false }

// A `given` amount, such as a flat fee, follows from nothing else on the invoice.
pub type Operation = given(Money) | priced(Pricing) | sum | percent(Percent)

// The operation is applied to the total of the operands.
pub data Formula { operation: Operation, operands: List<Operand> = [] }

// What an operation has to give, in cents. The Decimals' units are millionths.
pub spec fn cents_after(operation: Operation, total: Int) -> Int {
  match operation {
    :given(amount) => amount.units
    :priced(pricing) =>
      nearest(pricing.quantity.units * pricing.price.units, pricing.per * 10_000_000_000)
    :sum => total
    :percent(rate) => nearest(total * rate.units, 100_000_000)
  }
}

// `total` is the sum of the formula's operands, in cents.
pub fn Operation.exact(self, total: i128) -> Exact {
  match self {
    :given(amount) => Exact { numerator: amount.units, denominator: 1 }
    :priced(pricing) => Exact {
      numerator: i128(pricing.quantity.units) * pricing.price.units,
      denominator: i128(pricing.per) * 10_000_000_000,
    }
    :sum => Exact { numerator: total, denominator: 1 }
    :percent(rate) => Exact { numerator: total * rate.units, denominator: 100_000_000 }
  }
}

pub fn Operation.cents(self, total: i128) -> i128 {
  claim result == cents_after(self, total)

  @exact(total).cents()
}

// Returns none if the amount is too large for an invoice.
pub fn Operation.apply(self, total: i128) -> Money? {
  claim if result is some(amount) { amount.units == cents_after(self, total) }
  claim (result is not none)
    == (-100_000_000_000_000 < cents_after(self, total) < 100_000_000_000_000)

  @exact(total).rounded()
}

pub fn Operand.sign(self) -> Int {
  if @is_subtracted { -1 } else { 1 }
}

pub fn Operand.negated(self) -> Operand { Operand { ..self, is_subtracted: not @is_subtracted } }
