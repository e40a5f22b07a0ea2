import ../testing/bare_figures { item }

fn taxed_item(rate: Percent) -> Figure { Figure { ..item(1, 1), taxed_at: rate } }

test "each rate gets one base and one tax, though the invoice states neither" {
  figures = tax_figures([taxed_item(19), taxed_item(7), taxed_item(19)], Map())
  expect figures.map(figure => figure.role) == [:tax_base(19), :tax(19), :tax_base(7), :tax(7)]
  inputs =
    figures.map(figure => figure.formula.operands.map(operand => "{operand.figure}").join("+"))
  expect inputs == ["0+2", "3", "1", "5"]
  expect figures.all(figure => figure.stated == 0 and figure.presence == :missing)
}
