// A supplier may skip a subtotal and add up its parts instead, or mistype a figure and calculate on
// with the amount that they meant. The next figure then doesn't match the inputs that are printed
// for it, but has no fault of its own.
import ./audit { Audit, Entry, stated_total }
import ./figure { Figure, formulas_of }
import ./formula { Formula, Operand, cents_after }
import ./money { Money }

// The result of `stand_in` takes the skipped input's place.
pub data Shortcut { skipped: Operand, stand_in: Formula }

pub spec fn is_shortcut_to(figure: Figure, shortcut: Shortcut, earlier: [Entry]) -> Bool {
  (skipped, stand_in) = (shortcut.skipped, shortcut.stand_in)
  input = earlier.get(skipped.figure)?.figure else return false
  figure.formula.operands.has(skipped)
    and afresh(input, earlier).has(stand_in)
    and excuses(figure.stated, figure.formula, skipped, stand_in, earlier)
}

pub spec fn has_no_shortcut(stated: Money, formula: Formula, earlier: [Entry]) -> Bool {
  every operand in formula.operands { has_none_past(operand, stated, formula, earlier) }
}

spec fn has_none_past(skipped: Operand, stated: Money, formula: Formula, earlier: [Entry]) -> Bool {
  input = earlier.get(skipped.figure)?.figure else return false
  every stand_in in afresh(input, earlier) {
    not excuses(stated, formula, skipped, stand_in, earlier)
  }
}

// An input's own formula, by each of its ways. A missing group's tax is taken of the items at its
// rate.
spec fn afresh(input: Figure, earlier: [Entry]) -> [Formula] {
  is_missing_tax = input.role is :tax(_) and input.presence == :missing
  made_like = if is_missing_tax and input.formula.operands is [base] {
    earlier.get(base.figure)?.figure else input
  } else {
    input
  }

  formulas_of(made_like)
    .map(way => Formula { operation: input.formula.operation, operands: way.operands })
}

// The figure follows to the cent once `stand_in` takes the place of one input. That can only make a
// difference if the input, or a figure that replaces it, is wrong.
spec fn excuses(
  stated: Money,
  formula: Formula,
  skipped: Operand,
  stand_in: Formula,
  earlier: [Entry],
) -> Bool {
  (operation, operands) = (formula.operation, formula.operands)
  if any operand in operands { operand.figure >= earlier.size } { return false }
  if any operand in stand_in.operands { operand.figure >= earlier.size } { return false }
  input = earlier.get(skipped.figure) else return false
  amount = cents_after(stand_in.operation, stated_total(stand_in.operands, earlier))
  total = stated_total(operands, earlier) + skipped.sign() * (amount - input.figure.stated.units)
  stated.units == cents_after(operation, total)
    and (input.verdict != :right
      or any operand in stand_in.operands { earlier[operand.figure].verdict != :right })
}

// A misprint is the likeliest reason to do without an input, so the mistakes are tried first.
pub fn find_shortcut(audit: Audit, figure: Figure) -> Shortcut? {
  require every operand in figure.formula.operands { operand.figure < audit.entries.size }
  claim if result is some(found) { is_shortcut_to(figure, found, audit.entries) }
  claim if result is none {
    has_no_shortcut(figure.stated, figure.formula, audit.entries)
  }

  total = audit.sum_as_stated(figure.formula.operands)
  var found: Shortcut? = none
  for skipped in figure.formula.operands {
    shortcut = shortcut_past(skipped, audit, figure, total) else continue
    if audit.entries[skipped.figure].verdict == :mistake { return shortcut }
    if found is none { found = shortcut }
  }

  found
}

// `total` is what the figure's stated inputs come to.
fn shortcut_past(skipped: Operand, audit: Audit, figure: Figure, total: i128) -> Shortcut? {
  proved require every operand in figure.formula.operands { operand.figure < audit.entries.size }
  proved require figure.formula.operands.has(skipped)
  proved require total == stated_total(figure.formula.operands, audit.entries)
  claim if result is some(found) { is_shortcut_to(figure, found, audit.entries) }
  claim if result is none {
    has_none_past(skipped, figure.stated, figure.formula, audit.entries)
  }

  input = audit.entries[skipped.figure]
  for stand_in in stand_ins(input.figure, audit.entries) {
    has_wrong_operand = stand_in.operands.any(operand => audit.entries[operand.figure].is_wrong())
    if not input.is_wrong() and not has_wrong_operand { continue }

    change = audit.cents_from_stated(stand_in) - input.stated().units
    if figure.formula.operation.cents(total + skipped.sign() * change) == figure.stated.units {
      return Shortcut { skipped, stand_in }
    }
  }

  none
}

// A missing group states no base to take its tax from, so that's taken from the base's own
// operands.
fn stand_ins(input: Figure, entries: [Entry]) -> List<Formula> {
  claim result == afresh(input, entries)

  if input.role is :tax(_) and input.presence == :missing and input.formula.operands is [base] {
    entries[base.figure].figure.formulas()
      .map(way => Formula { ..way, operation: input.formula.operation })
  } else {
    input.formulas()
  }
}

// The total of a figure's inputs that the supplier worked with, in cents.
pub fn total_used(audit: Audit, entry: Entry) -> i128 {
  as_stated = audit.sum_as_stated(entry.figure.formula.operands)
  Shortcut { skipped, stand_in } = entry.shortcut else return as_stated
  change = audit.cents_from_stated(stand_in) - audit.entries[skipped.figure].stated().units
  as_stated + skipped.sign() * change
}
