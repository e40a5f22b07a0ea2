test "amounts are written in each language's way" {
  expect euros(1234567.5) == "1.234.567,50 €"
  expect euros(1234567.5, language: :english) == "1,234,567.50 €"
  expect amount(-123.05) == "−123,05" and amount(0) == "0,00"
  expect signed(0.02) == "+0,02" and signed(-0.02) == "−0,02"
}

test "a number keeps every decimal that it has" {
  expect number(2400) == "2.400" and number(0.000001) == "0,000001"
  expect price(18.4) == "18,40" and price(0.0385) == "0,0385"
  expect percent(12.5) == "12,5%"
}

test "an exact amount is never rounded for show" {
  expect exact(Exact { numerator: 17325, denominator: 10 }) == "17,325"
  expect exact(Exact { numerator: -2, denominator: 3 }) == "−0,006666…"
}
