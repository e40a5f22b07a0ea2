// Bare figures, for tests that need no invoice.
import ../rules/figure { Figure, Presence, Source }
import ../rules/formula { Formula, Operand, Operation, Pricing }
import ../rules/money { Money, Number }

const presence: Presence = :stated(Source { path: "/Invoice", line: 1, start: 0, end: 0 })

pub fn item(stated: Money, price: Number) -> Figure {
  Figure {
    role: :line_net(0),
    stated,
    formula: Formula { operation: :priced(Pricing { quantity: 1, price }) },
    presence,
  }
}

pub fn derived(stated: Money, inputs: [Size], operation: Operation = :sum) -> Figure {
  operands = inputs.map(figure => Operand { figure })
  Figure { role: :total(:net), stated, formula: Formula { operation, operands }, presence }
}
