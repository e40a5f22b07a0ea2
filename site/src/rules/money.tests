fn round(numerator: i128, denominator: i128) -> Money? {
  Exact { numerator, denominator }.rounded()
}

test "half a cent goes away from zero, and never to the even cent" {
  expect round(25, 10) == 0.03
  expect round(35, 10) == 0.04
  expect round(-25, 10) == -0.03
  expect round(2499, 1000) == 0.02
}

test "an amount beyond twelve digits is refused" {
  expect round(99_999_999_999_999, 1) == 999_999_999_999.99
  expect round(999_999_999_999_995, 10) is none
  expect round(i128.min_value(), 1) is none
}
