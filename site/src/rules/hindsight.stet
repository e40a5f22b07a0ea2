// A figure that's wrong by all of its ways may be a misprint of any. The figures after it show
// which amount the supplier went on with.
import ./figure { Figure }
import ./formula { Operand }
import ./money { Money }

// Whether `amount`, in place of the figure at `at`, would explain more later figures than `rival`.
pub fn fits_better(figures: [Figure], at: Size, amount: Money, rival: Money) -> Bool {
  if amount == rival { return false }

  var lead = 0
  for later in figures[at + 1..] {
    // One that follows from the stated amount needs no explaining.
    if not takes_in(later, at) or follows_by_any_way(later, figures, at, figures[at].stated) {
      continue
    }

    if follows_by_any_way(later, figures, at, amount) { lead += 1 }
    if follows_by_any_way(later, figures, at, rival) { lead -= 1 }
  }

  lead > 0
}

fn takes_in(later: Figure, at: Size) -> Bool {
  later.formula.operands.any(operand => operand.figure == at)
    or later.other_ways.any(operands => operands.any(operand => operand.figure == at))
}

fn follows_by_any_way(later: Figure, figures: [Figure], at: Size, amount: Money) -> Bool {
  would_follow(later, later.formula.operands, figures, at, amount)
    or later.other_ways.any(operands => would_follow(later, operands, figures, at, amount))
}

fn would_follow(
  later: Figure,
  operands: [Operand],
  figures: [Figure],
  at: Size,
  amount: Money,
) -> Bool {
  total = operands.sum(operand => {
    input = if operand.figure == at { amount } else { figures[operand.figure].stated }
    i128(operand.sign() * input.units)
  })

  later.formula.operation.apply(total) == later.stated
}
