// UBL and CII don't state a line's amount. But if the supplier went on from a line's first basis to
// its net, that basis is the amount that they calculated with, be it right or wrong.
import ./invoice { Line }
import ./statement { amount_place }

// Which of the line's discounts and charges has the basis that counts as its stated amount.
pub fn basis_as_amount(line: Line) -> Size? {
  claim result == amount_place(line)

  if line.amount is not none { return none }
  place = try line.adjustments.find_where(it => it.method.basis() is not none)
  var net: i128 = (line.adjustments[place].method.basis() else never).value.units
  for it in line.adjustments {
    net += if it.kind == :discount { -it.amount.value.units } else { it.amount.value.units }
  }

  if net == line.net.value.units { place } else { none }
}
