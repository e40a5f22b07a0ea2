// What it means for a figure's formula to say the same as arithmetic.stet. Only claims use this.
import ./arithmetic { Reading, Way, cents, worked_out }
import ./figure { Figure, Presence, Role, formulas_of }
import ./formula { Formula, Operand, cents_after }
import ./invoice { Invoice }
import ./statement { amount_for }

// The figure has the value and the source that the invoice gives it.
pub spec fn is_as_stated(figure: Figure, invoice: Invoice) -> Bool {
  figure.stated.units == cents(invoice, figure.role, :stated)
    and figure.presence == presence_of(figure.role, invoice)
}

spec fn presence_of(role: Role, invoice: Invoice) -> Presence {
  if amount_for(invoice, role) is some(amount) { return :stated(amount.source) }
  if role is :line_amount(_) { :worked_out } else { :missing }
}

pub spec fn are_faithful(figures: [Figure], invoice: Invoice) -> Bool {
  every at, figure in figures { is_faithful(figure, figures[..at], invoice) }
}

// Each of the figure's ways is one that the invoice has, and it lacks none of those.
pub spec fn is_faithful(figure: Figure, earlier: [Figure], invoice: Invoice) -> Bool {
  opaque

  (every formula in formulas_of(figure) {
    any way: Way { gives(formula, figure.role, way, earlier, invoice) }
  })
    and every way: Way {
      any formula in formulas_of(figure) { gives(formula, figure.role, way, earlier, invoice) }
    }
}

pub spec fn gives(
  formula: Formula,
  role: Role,
  way: Way,
  earlier: [Figure],
  invoice: Invoice,
) -> Bool {
  (every operand in formula.operands { operand.figure < earlier.size }) and every reading: Reading {
    cents_after(formula.operation, operands_total(formula.operands, earlier, invoice, reading))
      == worked_out(invoice, role, way, reading)
  }
}

pub spec fn operands_total(
  operands: [Operand],
  figures: [Figure],
  invoice: Invoice,
  reading: Reading,
) -> Int {
  operands.sum(operand => operand_cents(operand, figures, invoice, reading))
}

pub spec fn operand_cents(
  operand: Operand,
  figures: [Figure],
  invoice: Invoice,
  reading: Reading,
) -> Int {
  input = figures.get(operand.figure) else return 0
  amount = cents(invoice, input.role, reading)
  if operand.is_subtracted { -amount } else { amount }
}
