// Lists an invoice's figures in the order in which they're worked out, each with its formula.
import ./arithmetic {
  Reading, Way, adjustments_at, all_adjustments, all_bases, all_lines, all_taxes, cents, goods_at,
  is_only_rate, line_net, lines_at, rates_of, signed_amount, worked_out,
}
import ./faithful { are_faithful, gives, is_as_stated, is_faithful, term_cents, terms_total }
import ./figure { Figure, Role, Total }
import ./first_basis { basis_as_amount }
import ./formula { Formula, Term, cents_after }
import ./invoice { Adjustment, Amount, Invoice, Line }
import ./money { Percent, TooLarge }
import ./statement { amount_for, has_figure, has_rate, times_listed }
import ./tax {
  counts_each_once, is_base, is_in_use, is_line_by_line, is_percent_of, line_by_line, tax_figures,
}

part proofs/worksheet, proofs/sums, proofs/formulas

type Worksheet { invoice: read Invoice, figures: List<Figure> = [] }
  claim are_faithful(@figures, @invoice)
  claim every method { identical(@invoice, old @invoice) }

// The amount due comes last.
pub fn figures_of(invoice: Invoice) -> List<Figure> {
  // Each stated amount becomes exactly one figure, with its own value and source.
  claim if succeeds {
    every role: Role { times_listed(result, role) == Int(has_figure(invoice, role)) }
  }

  claim if succeeds {
    every figure in result { is_as_stated(figure, invoice) }
  }

  // Each formula takes in just the figures that it should, with their signs.
  claim if succeeds { are_faithful(result, invoice) }

  var sheet = Worksheet { invoice }
  sheet.add_lines()
  sheet.add_adjustments()
  sheet.add_sums()
  sheet.add_taxes()
  sheet.add_totals()
  sheet.figures
}

// Returns the term by which later formulas add the new figure.
fn Worksheet.add(
  edit self,
  role: Role,
  amount: Amount,
  formula: Formula,
  other_ways: List<List<Term>> = [],
  taxed_at: Percent? = none,
  is_deducted: Bool = false,
) -> Term {
  spec added = Figure {
    role,
    stated: amount.value,
    formula,
    other_ways,
    source: amount.source,
    taxed_at,
    is_deducted,
  }

  proved require is_faithful(added, @figures, @invoice)
  claim @figures == old @figures + [added]
    and result.figure == old @figures.size
    and not result.is_subtracted
  claim every other: Role {
    times_listed(@figures, other) == times_listed(old @figures, other) + Int(other == role)
  }

  @figures.push(Figure {
    role,
    stated: amount.value,
    formula,
    other_ways,
    source: amount.source,
    taxed_at,
    is_deducted,
  })

  Term { figure: @figures.size - 1 }
}

// If all the lines have one rate, their stated sum is what goes into that rate's base, and adding
// them up afresh is its other way.
fn Worksheet.add_lines(edit self) {
  proved require @figures.is_empty()
  claim if succeeds { has_reached(@figures, @invoice, :adjustment(0)) }

  lines = @invoice.lines
  shared_rate = if lines.all(line => line.rate == lines[0].rate) {
    lines.first()?.rate
  } else {
    none
  }

  for at, line in lines {
    invariant has_reached(@figures, @invoice, :line(at))

    formula = @add_line_steps(at, line)
    taxed_at = if shared_rate is none { some(line.rate) } else { none }
    _ = @add(:line_net(at), line.net, formula, taxed_at: taxed_at)
  }

  sum = @sum_of(it => it.role is :line_net(_))
  proof lines_add_up(@figures, @invoice, :line(lines.size))
  proof terms_add_pile(sum.terms, @figures, :lines, @invoice)
  _ = @add(:total(:lines), @invoice.totals.lines, sum, taxed_at: shared_rate)
}

// Adds the figures that come before a line's net amount, and returns the formula for that.
fn Worksheet.add_line_steps(edit self, at: Size, line: Line) -> Formula {
  proved require @invoice.lines.get(at) == line

  priced = Formula { step: :priced(line.quote.pricing()) }
  if line.adjustments.is_empty() { return priced }

  var terms: List<Term> = [@add_line_amount(at, line, priced)]
  for step, adjustment in line.adjustments {
    basis = if adjustment.basis is some(stated) and basis_as_amount(line) != step {
      @add_line_basis(at, step, stated, terms)
    } else {
      terms[0]
    }

    formula = match adjustment.percent {
      some(percent) => Formula { step: :percent(percent), terms: [basis] }
      none => given(adjustment.amount)
    }

    added = @add(:line_adjustment(at, step), adjustment.amount, formula)
    terms.push(Term { ..added, is_subtracted: adjustment.kind == :discount })
  }

  Formula { step: :sum, terms }
}

fn Worksheet.add_line_amount(edit self, at: Size, line: Line, priced: Formula) -> Term {
  stated = if basis_as_amount(line) is some(step) {
    line.adjustments[step].basis
  } else {
    line.amount
  }

  if stated is some(amount) { return @add(:line_amount(at), amount, priced) }

  amount_priced = priced.step.apply(0) else fail TooLarge {}
  @figures.push(Figure { role: :line_amount(at), stated: amount_priced, formula: priced })
  Term { figure: @figures.size - 1 }
}

// `so_far` is the line's amount, and then the discounts and charges before this one.
fn Worksheet.add_line_basis(
  edit self,
  at: Size,
  step: Size,
  basis: Amount,
  so_far: List<Term>,
) -> Term {
  formula = if @adds_up_to([so_far[0]], basis) {
    Formula { step: :sum, terms: [so_far[0]] }
  } else if @adds_up_to(so_far, basis) {
    Formula { step: :sum, terms: so_far }
  } else {
    given(basis)
  }

  @add(:line_basis(at, step), basis, formula)
}

fn Worksheet.add_adjustments(edit self) {
  proved require has_reached(@figures, @invoice, :adjustment(0))
  claim has_reached(@figures, @invoice, :adjustment(@invoice.adjustments.size))

  for at, adjustment in @invoice.adjustments { @add_adjustment(at, adjustment) }
}

fn Worksheet.add_adjustment(edit self, at: Size, adjustment: Adjustment) {
  proved require has_reached(@figures, @invoice, :adjustment(at))
    and @invoice.adjustments.get(at) == adjustment
  claim has_reached(@figures, @invoice, :adjustment(at + 1))

  basis = adjustment.basis.map(stated => @add_basis(at, stated, adjustment.rate))
  formula = match adjustment.method {
    :flat => given(adjustment.amount)
    :quoted(quote) => Formula { step: :priced(quote.pricing()) }
    :percent(percent) => Formula {
      step: :percent(percent),
      terms: if basis is some(term) { [term] } else { @lines_at(adjustment.rate) },
    }
  }

  other_ways = line_by_line(formula.terms, @figures)
  proof if adjustment.method is :percent(_) {
    goods_add_up(@figures, @invoice, at, adjustment.rate)
    terms_add_pile(formula.terms, @figures, :goods(adjustment.rate), @invoice)
    lines_replace_their_sum(
      other_ways,
      formula.terms,
      @figures,
      @invoice,
      at,
      adjustment.rate,
      :goods(adjustment.rate),
    )
  }

  _ = @add(
    :adjustment(at),
    adjustment.amount,
    formula,
    other_ways: other_ways,
    taxed_at: adjustment.rate,
    is_deducted: adjustment.kind == :discount,
  )
}

// A basis follows from the lines at its rate, or else from those with the earlier discounts and
// charges. Any other is taken as stated.
fn Worksheet.add_basis(edit self, at: Size, basis: Amount, rate: Percent) -> Term {
  for terms in [@lines_at(rate), @sum_of(it => it.taxed_at == rate).terms] {
    other_ways = line_by_line(terms, @figures)
    if @adds_up_to(terms, basis) or other_ways.any(lines => @adds_up_to(lines, basis)) {
      return @add(:basis(at), basis, Formula { step: :sum, terms }, other_ways: other_ways)
    }
  }

  @add(:basis(at), basis, given(basis))
}

fn Worksheet.lines_at(self, rate: Percent) -> List<Term> {
  @sum_of(it => it.taxed_at == rate and it.role is not :adjustment(_)).terms
}

fn Worksheet.add_sums(edit self) {
  proved require has_reached(@figures, @invoice, :adjustment(@invoice.adjustments.size))
  claim has_reached(@figures, @invoice, :groups)

  if @invoice.totals.discounts is some(sum) { @add_sum(:discounts, sum) }
  if @invoice.totals.charges is some(sum) { @add_sum(:charges, sum) }
}

fn Worksheet.add_sum(edit self, total: Total, sum: Amount) {
  is_deducted = total == :discounts
  parts = @sum_of(it => it.role is :adjustment(_) and it.is_deducted == is_deducted).terms
  terms = parts.map(part => Term { figure: part.figure })
  _ = @add(:total(total), sum, Formula { step: :sum, terms }, is_deducted: is_deducted)
}

// The sum of the lines with the discounts and charges. A sum of those stands for its parts.
fn Worksheet.sum_of_items(self) -> Formula {
  (has_discounts, has_charges) =
    (@invoice.totals.discounts is not none, @invoice.totals.charges is not none)
  @sum_of(it => match it.role {
    :total(:lines | :discounts | :charges) => true
    :adjustment(_) => if it.is_deducted { not has_discounts } else { not has_charges }
    else => false
  })
}

// On an invoice with one rate, the base may use the sums as the net total does.
fn Worksheet.ways_by_sums(self) -> Map<Percent, List<List<Term>>> {
  var ways = Map<Percent, List<List<Term>>>()
  if @invoice.totals.discounts is none and @invoice.totals.charges is none { return ways }

  rate = @invoice.lines.first()?.rate else return ways
  if @invoice.lines.all(it => it.rate == rate) and @invoice.adjustments.all(it => it.rate == rate) {
    terms = @sum_of_items().terms
    ways[rate] = [terms] + line_by_line(terms, @figures)
  }

  ways
}

fn Worksheet.add_taxes(edit self) {
  proved require has_reached(@figures, @invoice, :groups)
  claim has_reached(@figures, @invoice, :totals)

  proof rates_are_the_invoices(@figures, @invoice)
  taxes = tax_figures(@figures, @invoice.tax_groups, more_ways: @ways_by_sums())
  proof taxes_are_faithful(@figures, taxes, @invoice)
  @figures.append(taxes)
}

fn Worksheet.add_totals(edit self) {
  proved require has_reached(@figures, @invoice, :totals)
  claim has_reached(@figures, @invoice, :end)

  totals = @invoice.totals
  proof groups_add_up(@figures, @invoice)
  net = @add_net()
  taxes = @sum_of(it => it.role is :tax(_))
  proof terms_add_pile(taxes.terms, @figures, :taxes, @invoice)

  // If the total VAT is left out, its parts go straight into the gross total.
  vat: List<Term> = if totals.tax is some(tax) {
    [@add(:total(:tax), tax, taxes)]
  } else {
    taxes.terms
  }

  var due: List<Term> = [
    @add(:total(:gross), totals.gross, Formula { step: :sum, terms: [net] + vat }),
  ]
  if totals.prepaid is some(prepaid) {
    due.push(Term { ..@add(:total(:prepaid), prepaid, given(prepaid)), is_subtracted: true })
  }

  if totals.rounding is some(rounding) {
    due.push(@add(:total(:rounding), rounding, given(rounding)))
  }

  _ = @add(:total(:due), totals.due, Formula { step: :sum, terms: due })
}

// The net total follows from the items, and also from the tax bases. The way that the supplier
// seems to have taken comes first.
fn Worksheet.add_net(edit self) -> Term {
  proved require has_reached(@figures, @invoice, :totals)
  claim result.figure == old @figures.size and not result.is_subtracted
  claim @figures.last() is some(added)
    and @figures == old @figures + [added]
    and added.role == :total(:net)
    and is_labeled(added, @invoice)

  net = @invoice.totals.net
  by_items = @sum_of_items()
  by_bases = @sum_of(it => it.role is :tax_base(_))
  proof {
    items_add_up(@figures, @invoice)
    terms_add_pile(by_items.terms, @figures, :items, @invoice)
    groups_add_up(@figures, @invoice)
    terms_add_pile(by_bases.terms, @figures, :bases, @invoice)
  }

  if @adds_up_to(by_bases.terms, net) and not @adds_up_to(by_items.terms, net) {
    @add(:total(:net), net, by_bases, other_ways: [by_items.terms])
  } else {
    @add(:total(:net), net, by_items, other_ways: [by_bases.terms])
  }
}

fn Worksheet.adds_up_to(self, terms: [Term], amount: Amount) -> Bool {
  terms.sum(term => i128(term.sign() * @figures[term.figure].stated.units)) == amount.value.units
}

fn Worksheet.sum_of(self, is_part: fn(Figure) -> Bool) -> Formula {
  claim result.step == :sum and counts_each_once(result.terms, @figures, is_part)

  var terms = List<Term>()
  for at, figure in @figures {
    if is_part(figure) {
      terms.push(Term { figure: at, is_subtracted: figure.is_deducted })
    }
  }

  Formula { step: :sum, terms }
}

fn given(amount: Amount) -> Formula { Formula { step: :given(amount.value) } }
