import ./formula { Pricing }

fn item(rate: Percent) -> Figure {
  formula = Formula { step: :priced(Pricing { quantity: 1, price: 1 }) }
  Figure { role: :line_net(0), stated: 1, formula, taxed_at: rate }
}

test "each rate gets one base and one tax, though the invoice states neither" {
  figures = tax_figures([item(19), item(7), item(19)], Map())
  expect figures.map(figure => figure.role) == [:tax_base(19), :tax(19), :tax_base(7), :tax(7)]
  inputs = figures.map(figure => figure.formula.terms.map(term => "{term.figure}").join("+"))
  expect inputs == ["0+2", "3", "1", "5"]
  expect figures.all(figure => figure.stated == 0 and figure.source is none)
}
