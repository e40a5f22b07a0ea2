test "amounts are written in each notation" {
  expect page_notation.euros(1234567.5) == "1.234.567,50 €"
  expect Notation.english.euros(1234567.5) == "1,234,567.50 €"
  expect page_notation.amount(-123.05) == "−123,05" and page_notation.amount(0) == "0,00"
  expect page_notation.signed(0.02) == "+0,02" and page_notation.signed(-0.02) == "−0,02"
}

test "a number keeps every decimal that it has" {
  expect page_notation.number(2400) == "2.400" and page_notation.number(0.000001) == "0,000001"
  expect page_notation.price(18.4) == "18,40" and page_notation.price(0.0385) == "0,0385"
  expect page_notation.percent(12.5) == "12,5%"
}

test "an exact amount is never rounded for show" {
  expect page_notation.exact(Exact { numerator: 17325, denominator: 10 }) == "17,325"
  expect page_notation.exact(Exact { numerator: -2, denominator: 3 }) == "−0,006666…"
}
