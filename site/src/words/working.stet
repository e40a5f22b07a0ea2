// A figure's calculation, written out row by row. Every rounding has a row of its own.
import fields
import ../rules/audit { Entry }
import ../rules/footing { lacks_working }
import ../rules/formula { Formula, Operand, Operation, Pricing }
import ../rules/report { Report }
import ../rules/shortcut { Shortcut, total_used }
import ./names { figure_name }
import ./notation { page_notation }

// `input` is the position of the figure that the row stands for, if it stands for one. `at` is the
// row's own, since two rows may say the same.
pub data Row { label: Text, from_stated: Text, correct: Text, input: Size? = none, at: Size = 0 }
pub Row is fields.Fields

// If the figure skips an input, what takes that input's place is worked out first.
pub fn working(report: Report, entry: Entry) -> List<Row> {
  if lacks_working(entry.figure, report) {
    return [fact_row("Taken as stated", page_notation.amount(entry.stated()))]
  }

  formula = entry.figure.formula
  var rows = List<Row>()
  if entry.shortcut is some(shortcut) { rows = stand_in_rows(report, shortcut) }
  for operand in formula.operands {
    if operand != entry.shortcut?.skipped { rows.push(input_row(report, operand, rows.is_empty())) }
  }

  totals = (total_used(report.audit, entry), report.audit.sum_as_correct(formula.operands))
  rows.append(operation_rows(formula, totals))
  for at, edit row in rows { row.at = at }
  rows
}

fn stand_in_rows(report: Report, shortcut: Shortcut) -> List<Row> {
  (operation, operands) = (shortcut.stand_in.operation, shortcut.stand_in.operands)
  totals = (report.audit.sum_as_stated(operands), report.audit.sum_as_correct(operands))
  var rows = List.filled_by(operands.size, at => input_row(report, operands[at], at == 0))
  if operation != :sum { rows.append(operation_rows(shortcut.stand_in, totals)) }

  skipped = shortcut.skipped
  name = figure_name(report.entry_at(skipped.figure).figure.role, report.invoice, :page)
  label = "= In place of “{name}”{if skipped.is_subtracted { ", taken off" } else { "" }}"
  rows.push(result_row(label, operation, totals, sign: skipped.sign()))
  rows
}

// `totals` are those of the formula's operands, from the stated figures and from the correct ones.
fn operation_rows(formula: Formula, totals: (i128, i128)) -> List<Row> {
  operation = formula.operation
  var rows = List<Row>()
  match operation {
    :given(_) => rows.push(result_row("Stated as a flat sum", operation, totals))
    :sum => rows.push(result_row("= Total", operation, totals))
    :priced(pricing) => {
      rows.append(pricing_rows(pricing))
      rows.push(exact_row("= Exactly", operation, totals))
      rows.push(result_row("Rounded to cents", operation, totals))
    }
    :percent(rate) => {
      is_total_shown = formula.operands is [only] and not only.is_subtracted
      if not is_total_shown { rows.push(exact_row("= Total", :sum, totals)) }
      rows.push(exact_row("× {page_notation.percent(rate)}, exactly", operation, totals))
      rows.push(result_row("Rounded to cents", operation, totals))
    }
  }

  rows
}

fn input_row(report: Report, operand: Operand, is_first: Bool) -> Row {
  input = report.entry_at(operand.figure)
  sign = if operand.is_subtracted { "− " } else if is_first { "" } else { "+ " }
  Row {
    label: "{sign}{figure_name(input.figure.role, report.invoice, :page)}",
    from_stated: page_notation.amount(input.stated()),
    correct: page_notation.amount(input.correct),
    input: operand.figure,
  }
}

fn pricing_rows(pricing: Pricing) -> List<Row> {
  var rows: List<Row> = [
    fact_row("Quantity", page_notation.number(pricing.quantity)),
    fact_row("× Price", page_notation.price(pricing.price)),
  ]
  if pricing.per > 1 {
    rows.push(fact_row("÷ Units that the price is for", "{pricing.per}"))
  }

  rows
}

fn fact_row(label: Str, text: Str) -> Row { Row { label, from_stated: text, correct: text } }

fn exact_row(label: Str, operation: Operation, totals: (i128, i128)) -> Row {
  (as_stated, as_correct) = totals
  Row {
    label,
    from_stated: page_notation.exact(operation.exact(as_stated)),
    correct: page_notation.exact(operation.exact(as_correct)),
  }
}

fn result_row(label: Str, operation: Operation, totals: (i128, i128), sign: Int = 1) -> Row {
  (as_stated, as_correct) = totals
  exact_row(label, :sum, (sign * operation.cents(as_stated), sign * operation.cents(as_correct)))
}
