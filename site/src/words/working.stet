// A figure's calculation, written out row by row. Every rounding has a row of its own.
import fields
import ../rules/audit { Entry }
import ../rules/formula { Pricing, Step, Term }
import ../rules/report { Report }
import ./names { english_name }
import ./notation

// `input` is the position of the figure that the row stands for, if it stands for one.
pub data Row { label: Text, from_stated: Text, correct: Text, input: Size? = none }
pub Row is fields.Fields

pub fn working(report: Report, entry: Entry) -> List<Row> {
  (step, terms) = (entry.figure.formula.step, entry.figure.formula.terms)
  totals = (report.audit.sum_as_stated(terms), report.audit.sum_as_correct(terms))
  var rows = List.filled_by(terms.size, at => input_row(report, terms[at], at == 0))
  match step {
    :given(_) => rows.push(result_row("Stated as a flat sum", entry))
    :sum => rows.push(result_row("= Total", entry))
    :priced(pricing) => {
      rows.append(pricing_rows(pricing))
      rows.push(exact_row("= Exactly", step, totals))
      rows.push(result_row("Rounded to cents", entry))
    }
    :percent(rate) => {
      if terms.size != 1 { rows.push(exact_row("= Total", :sum, totals)) }
      rows.push(exact_row("× {notation.percent(rate)}, exactly", step, totals))
      rows.push(result_row("Rounded to cents", entry))
    }
  }

  rows
}

fn input_row(report: Report, term: Term, is_first: Bool) -> Row {
  input = report.entry_at(term.figure)
  sign = if term.is_subtracted { "− " } else if is_first { "" } else { "+ " }
  Row {
    label: "{sign}{english_name(input.figure.role, report.invoice)}",
    from_stated: notation.amount(input.stated()),
    correct: notation.amount(input.correct),
    input: term.figure,
  }
}

fn pricing_rows(pricing: Pricing) -> List<Row> {
  var rows: List<Row> = [
    fact_row("Quantity", notation.number(pricing.quantity)),
    fact_row("× Price", notation.price(pricing.price)),
  ]
  if pricing.per > 1 {
    rows.push(fact_row("÷ Units that the price is for", "{pricing.per}"))
  }

  rows
}

fn fact_row(label: Str, text: Str) -> Row { Row { label, from_stated: text, correct: text } }

fn exact_row(label: Str, step: Step, totals: (i128, i128)) -> Row {
  (as_stated, as_correct) = totals
  Row {
    label,
    from_stated: notation.exact(step.exact(as_stated)),
    correct: notation.exact(step.exact(as_correct)),
  }
}

fn result_row(label: Str, entry: Entry) -> Row {
  Row {
    label,
    from_stated: notation.amount(entry.from_stated),
    correct: notation.amount(entry.correct),
  }
}
