fn priced(quantity: Number, price: Number, per: PriceBase) -> Money? {
  Operation.priced(Pricing { quantity, price, per }).apply(0)
}

test "a price per hundred isn't rounded to a price per piece first" {
  // At 0.18 a piece, this would be 432.00.
  expect priced(2400, 18.40, 100) == 441.60
  expect priced(35, 4.30, 100) == 1.51
}

test "amounts that a float would get wrong are exact" {
  expect priced(1, 1.005, 1) == 1.01
  expect Operation.percent(19).apply(4250) == 8.08
}

test "a return gives back just what was charged" { expect priced(-35, 4.30, 100) == -1.51 }

test "the largest quantity and price don't overflow" {
  expect priced(999_999_999.999999, 999_999_999.999999, 999_999_999) == 1_000_000_001.00
  expect priced(999_999_999.999999, -999_999_999.999999, 1) is none
}
