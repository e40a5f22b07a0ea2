// Lists an invoice's figures in the order in which they're worked out, each with its formula.
import ./figure { Figure, Role }
import ./formula { Formula, Term }
import ./invoice { Adjustment, Amount, Invoice, Line, Totals }
import ./money { Percent }
import ./statement { amount_for, has_figure, has_rate, repeats, times_listed }
import ./tax { is_in_use, line_by_line, tax_figures, taxed_terms }

part proofs/worksheet

type Worksheet { figures: List<Figure> = [] }

// The amount due comes last.
pub fn figures_of(invoice: Invoice) -> List<Figure> {
  // Each stated amount becomes exactly one figure, with its own value and source.
  claim every role: Role { times_listed(result, role) == Int(has_figure(invoice, role)) }

  claim every figure in result { repeats(figure, amount_for(invoice, figure.role)) }

  var sheet = Worksheet {}
  sheet.add_lines(invoice)
  sheet.add_adjustments(invoice)
  sheet.add_taxes(invoice)
  sheet.add_totals(invoice)
  sheet.figures
}

// Returns the term by which later formulas add the new figure.
fn Worksheet.add(
  edit self,
  role: Role,
  amount: Amount,
  formula: Formula,
  other_terms: List<Term>? = none,
  taxed_at: Percent? = none,
  is_deducted: Bool = false,
) -> Term {
  @figures.push(Figure {
    role,
    stated: amount.value,
    formula,
    other_terms,
    source: amount.source,
    taxed_at,
    is_deducted,
  })

  Term { figure: @figures.size - 1 }
}

// If all the lines have one rate, their stated sum is what goes into that rate's base. Adding them
// up afresh would report a slip in that sum a second time.
fn Worksheet.add_lines(edit self, invoice: Invoice) {
  proved require @figures.is_empty()
  claim has_reached(@figures, invoice, :adjustment(0))

  lines = invoice.lines
  shared_rate = if lines.all(line => line.rate == lines[0].rate) {
    lines.first()?.rate
  } else {
    none
  }

  for at, line in lines {
    invariant has_reached(@figures, invoice, :line(at))

    formula = @add_line_steps(at, line)
    taxed_at = if shared_rate is none { some(line.rate) } else { none }
    _ = @add(:line_net(at), line.net, formula, taxed_at: taxed_at)
  }

  _ = @add(
    :total(:lines),
    invoice.totals.lines,
    @sum_of(role => role is :line_net(_)),
    taxed_at: shared_rate,
  )
}

// Adds the figures that come before a line's net amount, and returns the formula for that.
fn Worksheet.add_line_steps(edit self, at: Size, line: Line) -> Formula {
  priced = Formula { step: :priced(line.quote.pricing()) }
  discount = line.discount else return priced
  before = @add(:line_amount(at), discount.before, priced)
  formula = match discount.percent {
    some(percent) => Formula { step: :percent(percent), terms: [before] }
    none => given(discount.amount)
  }

  difference(before, @add(:line_discount(at), discount.amount, formula))
}

fn Worksheet.add_adjustments(edit self, invoice: Invoice) {
  proved require has_reached(@figures, invoice, :adjustment(0))
  claim has_reached(@figures, invoice, :adjustment(invoice.adjustments.size))

  for at, adjustment in invoice.adjustments {
    invariant has_reached(@figures, invoice, :adjustment(at))

    @add_adjustment(at, adjustment)
  }
}

fn Worksheet.add_adjustment(edit self, at: Size, adjustment: Adjustment) {
  formula = match adjustment.basis {
    :flat => given(adjustment.amount)
    :quoted(quote) => Formula { step: :priced(quote.pricing()) }
    :percent(percent) => Formula { step: :percent(percent), terms: @lines_at(adjustment.rate) }
  }

  _ = @add(
    :adjustment(at),
    adjustment.amount,
    formula,
    other_terms: line_by_line(formula.terms, @figures),
    taxed_at: adjustment.rate,
    is_deducted: adjustment.kind == :discount,
  )
}

fn Worksheet.lines_at(self, rate: Percent) -> List<Term> {
  taxed_terms(@figures, rate).filter(term => @figures[term.figure].role is not :adjustment(_))
}

fn Worksheet.add_taxes(edit self, invoice: Invoice) {
  proved require has_reached(@figures, invoice, :adjustment(invoice.adjustments.size))
  claim has_reached(@figures, invoice, :totals)

  proof rates_are_the_invoices(@figures, invoice)
  @figures.append(tax_figures(@figures, invoice.tax_groups))
}

fn Worksheet.add_totals(edit self, invoice: Invoice) {
  proved require has_reached(@figures, invoice, :totals)
  claim has_reached(@figures, invoice, :end)

  totals = invoice.totals
  net = @add_net(totals)
  tax = @add(:total(:tax), totals.tax, @sum_of(role => role is :tax(_)))
  gross = @add(:total(:gross), totals.gross, Formula { step: :sum, terms: [net, tax] })
  due = match totals.prepaid {
    some(prepaid) => difference(gross, @add(:total(:prepaid), prepaid, given(prepaid)))
    none => Formula { step: :sum, terms: [gross] }
  }

  _ = @add(:total(:due), totals.due, due)
}

// The net total follows from the items, and also from the tax bases. The way that the supplier
// seems to have taken comes first.
fn Worksheet.add_net(edit self, totals: Totals) -> Term {
  by_items = @sum_of(role => role is :total(:lines) | :adjustment(_))
  by_bases = @sum_of(role => role is :tax_base(_))
  if @adds_up_to(by_bases, totals.net) and not @adds_up_to(by_items, totals.net) {
    @add(:total(:net), totals.net, by_bases, other_terms: by_items.terms)
  } else {
    @add(:total(:net), totals.net, by_items, other_terms: by_bases.terms)
  }
}

fn Worksheet.adds_up_to(self, sum: Formula, amount: Amount) -> Bool {
  sum.terms.sum(term => i128(term.sign() * @figures[term.figure].stated.units))
    == amount.value.units
}

fn Worksheet.sum_of(self, is_part: fn(Role) -> Bool) -> Formula {
  var terms = List<Term>()
  for at, figure in @figures {
    if is_part(figure.role) {
      terms.push(Term { figure: at, is_subtracted: figure.is_deducted })
    }
  }

  Formula { step: :sum, terms }
}

fn given(amount: Amount) -> Formula { Formula { step: :given(amount.value) } }

fn difference(whole: Term, part: Term) -> Formula {
  Formula { step: :sum, terms: [whole, Term { ..part, is_subtracted: true }] }
}
