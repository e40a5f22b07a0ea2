import ../testing/own_supplier { Rate }

test "nets that add up when each is rounded alone get just that" {
  expect tax_shares([422.13, 105, -15.81, 40, 8.50], 19) == [80.20, 19.95, -3.00, 7.60, 1.62]
  expect tax_shares([-0.50, 0.50], 19) == [-0.10, 0.10]
  expect tax_shares([], 19).is_empty()
}

test "a cent too many or too few goes to the net that's nearest to half a cent" {
  expect tax_shares([0.04, 0.03, 0.05], 19) == [0.01, 0, 0.01]
  expect tax_shares([0.01, 0.02, 100, 0], 19) == [0, 0.01, 19, 0]
  expect tax_shares([-0.01, -0.02], 19) == [0, -0.01]
}

test "of equal nets, the earlier get the higher share" {
  expect tax_shares([0.50, 0.50, 0.50], 19) == [0.10, 0.10, 0.09]
  expect tax_shares([-0.50, -0.50, -0.50], 19) == [-0.09, -0.10, -0.10]
}

test "many cents are spread out, and never heaped on one net" {
  expect tax_shares(List.filled(1000, 0.50), 19)
    == List.filled(500, Euros.units(10)) + List.filled(500, Euros.units(9))
}

test "the largest nets are shared out too" {
  most: Money = 999_999_999_999.99
  expect tax_shares([most, most, -most], 100) == [most, most, -most]
  expect tax_shares([most, most, -most], 99.999999)
    == [999_999_989_999.99, 999_999_989_999.99, -999_999_989_999.99]
}

// As a clerk would do it, in thousandths of a cent: round each alone, and then move a cent at a
// time, wherever that does the least harm.
fn plain_shares(nets: [Int], rate: Rate) -> List<Int> {
  exact = nets.map(net => net * rate.tenths)
  var shares = exact.map(it => rounded(it))
  positions = List.filled_by(nets.size, at => at)
  while shares.sum() != rounded(exact.sum()) {
    step = if shares.sum() < rounded(exact.sum()) { 1 } else { -1 }
    at = positions.min_by(it => (((shares[it] + step) * 1000 - exact[it]).abs(), step * it))
      else panic("there's a net")
    shares[at] += step
  }

  shares
}

fn rounded(thousandths: Int) -> Int {
  size = (thousandths.abs() + 500) / 1000
  if thousandths < 0 { -size } else { size }
}

test "the shares are those of a plain model" (drawn: List<i16>, rate: Rate, has_ties: Bool) {
  cents = drawn.map(it => if has_ties { Int(it) % 8 * 25 } else { Int(it) })
  shares = tax_shares(cents.map(it => Money(Euros.units(it))), rate.percent())
  expect shares.map(share => share.units) == plain_shares(cents, rate)
}
