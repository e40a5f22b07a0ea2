// Lists an invoice's figures in the order in which they're worked out, each with its formula.
import ./arithmetic {
  Reading, Way, adjustment_amount, adjustments_before, adjustments_of, all_bases, all_lines,
  all_taxes, are_stated_goods, cents, goods_at, has_one_rate, is_only_rate, line_net, lines_at,
  on_line, one_rate_has_all, rates_of, signed_amount, stated_before, sum_or_parts,
  summed_adjustments, worked_out,
}
import ./faithful { are_faithful, gives, is_as_stated, is_faithful, operand_cents, operands_total }
import ./figure { Figure, Role, formulas_of }
import ./first_basis { basis_as_amount }
import ./formula { Formula, Operand, cents_after }
import ./invoice { Adjustment, AdjustmentKind, Amount, Invoice, Line, Method, Quote }
import ./money { Percent, TooLarge }
import ./statement { amount_for, has_figure, has_rate, signed, stated_basis, times_listed }
import ./tax {
  counts_each_once, has_other_ways, is_base, is_in_use, is_line_by_line, is_percent_of,
  line_by_line, tax_figures,
}

part proofs/worksheet, proofs/sums, proofs/formulas

type Worksheet { invoice: read Invoice, figures: List<Figure> = [] }
  claim are_faithful(@figures, @invoice)
  claim every method { identical(@invoice, old @invoice) }

// The amount due comes last.
pub fn figures_of(invoice: Invoice) -> List<Figure> {
  // Each stated amount becomes exactly one figure, with its own value and source.
  claim if succeeds {
    every role: Role { times_listed(result, role) == Int(has_figure(invoice, role)) }
  }

  claim if succeeds {
    every figure in result { is_as_stated(figure, invoice) }
  }

  // Each formula takes in just the figures that it should, with their signs.
  claim if succeeds { are_faithful(result, invoice) }

  var sheet = Worksheet { invoice }
  sheet.add_lines()
  sheet.add_adjustments()
  sheet.add_sums()
  sheet.add_taxes()
  net = sheet.add_net()
  gross = sheet.add_gross(net)
  sheet.add_due(gross)
  sheet.figures
}

// Returns the operand by which later formulas add the new figure.
fn Worksheet.add(
  edit self,
  role: Role,
  amount: Amount,
  formula: Formula,
  other_ways: List<List<Operand>> = [],
  taxed_at: Percent? = none,
  is_deducted: Bool = false,
) -> Operand {
  spec added = Figure {
    role,
    stated: amount.value,
    formula,
    other_ways,
    presence: :stated(amount.source),
    taxed_at,
    is_deducted,
  }

  proved require has_its_ways(added, @figures, @invoice)
  claim @figures == old @figures + [added]
    and result.figure == old @figures.size
    and not result.is_subtracted
  claim every other: Role {
    times_listed(@figures, other) == times_listed(old @figures, other) + Int(other == role)
  }

  proof ways_are_faithful(added, @figures, @invoice)
  @figures.push(Figure {
    role,
    stated: amount.value,
    formula,
    other_ways,
    presence: :stated(amount.source),
    taxed_at,
    is_deducted,
  })

  Operand { figure: @figures.size - 1 }
}

// If all the lines have one rate, their stated sum is what goes into that rate's base, and adding
// them up afresh is its other way.
fn Worksheet.add_lines(edit self) {
  proved require @figures.is_empty()
  claim if succeeds { has_reached(@figures, @invoice, :adjustment(0)) }

  lines = @invoice.lines
  shared_rate = if lines.all(line => line.rate == lines[0].rate) {
    lines.first()?.rate
  } else {
    none
  }

  for at, line in lines {
    invariant has_reached(@figures, @invoice, :line(at))

    formula = @add_before_net(at, line)
    taxed_at = if shared_rate is none { some(line.rate) } else { none }
    _ = @add(:line_net(at), line.net, formula, taxed_at: taxed_at)
  }

  nets = @sum_of(it => it.role is :line_net(_))
  proof lines_add_up(@figures, @invoice, :line(lines.size))
  proof operands_add_pile(nets.operands, @figures, :lines, @invoice)
  _ = @add(:total(:lines), @invoice.totals.lines, nets, taxed_at: shared_rate)
}

// Adds the figures that come before a line's net amount, and returns the formula for that.
fn Worksheet.add_before_net(edit self, at: Size, line: Line) -> Formula {
  proved require @invoice.lines.get(at) == line and has_reached(@figures, @invoice, :line(at))
  claim if succeeds {
    has_reached(@figures, @invoice, :on_line(at, line.adjustments.size))
      and every way: Way { gives(result, :line_net(at), way, @figures, @invoice) }
  }

  if line.adjustments.is_empty() { return priced(line.quote) }

  var operands: List<Operand> = [@add_line_amount(at, line)]
  for place in 0..line.adjustments.size {
    // The operands so far are what a basis may follow from, and in the end they give the net.
    invariant is_line_so_far(operands, @figures, @invoice, at, place)

    operands.push(@add_line_adjustment(at, place, line, operands))
  }

  sum(operands)
}

fn Worksheet.add_line_amount(edit self, at: Size, line: Line) -> Operand {
  proved require @invoice.lines.get(at) == line and not line.adjustments.is_empty()
  proved require has_reached(@figures, @invoice, :line(at))
  claim if succeeds {
    has_reached(@figures, @invoice, :on_line(at, 0))
      and is_operand_for(result, :line_amount(at), @figures)
  }

  stated: Amount? = if basis_as_amount(line) is some(place) {
    line.adjustments[place].method.basis()
  } else {
    line.amount
  }

  formula = priced(line.quote)
  if stated is some(amount) { return @add(:line_amount(at), amount, formula) }

  figure = Figure {
    role: :line_amount(at),
    stated: formula.operation.apply(0) else fail TooLarge {},
    formula,
    presence: :worked_out,
  }

  proof ways_are_faithful(figure, @figures, @invoice)
  @figures.push(figure)
  Operand { figure: @figures.size - 1 }
}

// `so_far` is the line's amount, and then the discounts and charges before this one. Returns the
// operand that comes next.
fn Worksheet.add_line_adjustment(
  edit self,
  at: Size,
  place: Size,
  line: Line,
  so_far: List<Operand>,
) -> Operand {
  proved require @invoice.lines.get(at) == line and place < line.adjustments.size
  proved require has_reached(@figures, @invoice, :on_line(at, place))
  proved require is_line_so_far(so_far, @figures, @invoice, at, place)
  claim has_reached(@figures, @invoice, :on_line(at, place + 1))
  claim is_line_so_far(so_far + [result], @figures, @invoice, at, place + 1)

  adjustment = line.adjustments[place]
  basis = if adjustment.method.basis() is some(stated) and basis_as_amount(line) != place {
    @add(:line_basis(at, place), stated, @line_basis(at, place, stated, so_far))
  } else {
    so_far[0]
  }

  formula = figured(adjustment.method, adjustment.amount, [basis])
  added = @add(:line_adjustment(at, place), adjustment.amount, formula)
  operand = if adjustment.kind == :discount { added.negated() } else { added }
  proof line_goes_on(so_far, operand, old @figures, @figures, @invoice, at, place)
  operand
}

// A basis follows from the line's amount, or else from that with the earlier discounts and charges.
// Any other is taken as stated.
fn Worksheet.line_basis(
  self,
  at: Size,
  place: Size,
  basis: Amount,
  so_far: List<Operand>,
) -> Formula {
  proved require amount_for(@invoice, :line_basis(at, place)) == basis
  proved require every figure in @figures { is_as_stated(figure, @invoice) }
  proved require is_line_so_far(so_far, @figures, @invoice, at, place)
  claim every way: Way {
    gives(result, :line_basis(at, place), way, @figures, @invoice)
  }

  amount: List<Operand> = [so_far[0]]
  if @adds_up_to(amount, basis) { return sum(amount) }
  if @adds_up_to(so_far, basis) { sum(so_far) } else { given(basis) }
}

fn Worksheet.add_adjustments(edit self) {
  proved require has_reached(@figures, @invoice, :adjustment(0))
  claim has_reached(@figures, @invoice, :adjustment(@invoice.adjustments.size))

  for at, adjustment in @invoice.adjustments { @add_adjustment(at, adjustment) }
}

fn Worksheet.add_adjustment(edit self, at: Size, adjustment: Adjustment) {
  proved require has_reached(@figures, @invoice, :adjustment(at))
    and @invoice.adjustments.get(at) == adjustment
  claim has_reached(@figures, @invoice, :adjustment(at + 1))

  (method, rate) = (adjustment.method, adjustment.rate)
  basis: List<Operand> = match method {
    :flat(some(stated)) | :percent_of_basis(_, stated) => [@add_basis(at, stated, rate)]
    :percent_of_goods(_) => @lines_at(rate)
    else => []
  }

  formula = figured(method, adjustment.amount, basis)
  other_ways = line_by_line(formula.operands, @figures)
  proof if method is :percent_of_goods(_) {
    pile_has_both_ways(
      formula.operands,
      other_ways,
      @figures,
      @invoice,
      :adjustment(at),
      rate,
      :goods(rate),
    )
  }

  _ = @add(
    :adjustment(at),
    adjustment.amount,
    formula,
    other_ways: other_ways,
    taxed_at: rate,
    is_deducted: adjustment.kind == :discount,
  )
}

// A basis follows from the lines at its rate, or else from those with the earlier discounts and
// charges. Any other is taken as stated.
fn Worksheet.add_basis(edit self, at: Size, basis: Amount, rate: Percent) -> Operand {
  proved require has_reached(@figures, @invoice, :adjustment(at))
  proved require @invoice.adjustments.get(at) is some(it)
    and stated_basis(it.method) == basis
    and it.rate == rate
  claim has_reached(@figures, @invoice, :after_basis(at))
    and is_operand_for(result, :basis(at), @figures)

  goods = @lines_at(rate)
  so_far = @sum_of(it => it.taxed_at == rate).operands
  (by_goods, by_all) = (line_by_line(goods, @figures), line_by_line(so_far, @figures))
  proof {
    pile_has_both_ways(goods, by_goods, @figures, @invoice, :adjustment(at), rate, :goods(rate))
    pile_has_both_ways(so_far, by_all, @figures, @invoice, :adjustment(at), rate, :taxed(rate))
    prove stated_before(@invoice, rate, at) == adjustments_before(@invoice, rate, at, :stated)
  }

  if @adds_up_either_way(goods, by_goods, basis) {
    @add(:basis(at), basis, sum(goods), other_ways: by_goods)
  } else if @adds_up_either_way(so_far, by_all, basis) {
    @add(:basis(at), basis, sum(so_far), other_ways: by_all)
  } else {
    @add(:basis(at), basis, given(basis))
  }
}

fn Worksheet.adds_up_either_way(
  self,
  operands: [Operand],
  other_ways: [List<Operand>],
  amount: Amount,
) -> Bool {
  @adds_up_to(operands, amount) or (other_ways is [other] and @adds_up_to(other, amount))
}

fn Worksheet.lines_at(self, rate: Percent) -> List<Operand> {
  @sum_of(it => it.taxed_at == rate and it.role is not :adjustment(_)).operands
}

fn Worksheet.add_sums(edit self) {
  proved require has_reached(@figures, @invoice, :adjustment(@invoice.adjustments.size))
  claim has_reached(@figures, @invoice, :groups)

  if @invoice.totals.discounts is some(discounts) {
    _ = @add(:total(:discounts), discounts, @sum_of_kind(:discount), is_deducted: true)
  }

  if @invoice.totals.charges is some(charges) {
    _ = @add(:total(:charges), charges, @sum_of_kind(:charge))
  }
}

// A discount is taken off its base, but counts upward in the sum of the discounts.
fn Worksheet.sum_of_kind(self, kind: AdjustmentKind) -> Formula {
  proved require has_adjustments(@figures, @invoice, @invoice.adjustments.size)
  claim result.operation == :sum and are_within(result.operands, @figures)
  claim every reading: Reading {
    operands_total(result.operands, @figures, @invoice, reading)
      == adjustments_of(@invoice, kind, reading)
  }

  operands =
    @sum_of(it => it.role is :adjustment(_) and it.is_deducted == (kind == :discount)).operands
  proof operands_add_pile(operands, @figures, :kind(kind), @invoice)
  proof kind_adds_up(@figures, @invoice, kind)
  sum(if kind == :discount { operands.map(operand => operand.negated()) } else { operands })
}

// The sum of the lines with the discounts and charges. A sum of those stands for its parts.
fn Worksheet.sum_of_items(self) -> Formula {
  claim result.operation == :sum
    and counts_each_once(result.operands, @figures, it => is_in(it, items_of(@invoice)))

  (has_discounts, has_charges) =
    (@invoice.totals.discounts is not none, @invoice.totals.charges is not none)
  @sum_of(it => match it.role {
    :total(:lines | :discounts | :charges) => true
    :adjustment(_) => if it.is_deducted { not has_discounts } else { not has_charges }
    else => false
  })
}

// On an invoice with one rate, the base may use the sums as the net total does.
fn Worksheet.ways_by_sums(self) -> Map<Percent, List<List<Operand>>> {
  proved require has_reached(@figures, @invoice, :groups)
  claim every rate: Percent {
    are_ways_by_sums(result.get(rate) else [], @figures, @invoice, rate)
  }

  var ways = Map<Percent, List<List<Operand>>>()
  if @invoice.totals.discounts is none and @invoice.totals.charges is none { return ways }

  rate = @invoice.lines.first()?.rate else return ways
  if @invoice.lines.all(it => it.rate == rate) and @invoice.adjustments.all(it => it.rate == rate) {
    operands = @sum_of_items().operands
    by_lines = line_by_line(operands, @figures)
    proof pile_has_both_ways(
      operands,
      by_lines,
      @figures,
      @invoice,
      :groups,
      rate,
      items_of(@invoice),
    )
    ways[rate] = [operands] + by_lines
  }

  ways
}

fn Worksheet.add_taxes(edit self) {
  proved require has_reached(@figures, @invoice, :groups)
  claim has_reached(@figures, @invoice, :net)

  proof rates_are_the_invoices(@figures, @invoice)
  more_ways = @ways_by_sums()
  taxes = tax_figures(@figures, @invoice.tax_groups, more_ways: more_ways)
  proof taxes_are_faithful(@figures, taxes, more_ways, @invoice)
  @figures.append(taxes)
}

// The net total follows from the items, and also from the tax bases. The way that the supplier
// seems to have taken comes first.
fn Worksheet.add_net(edit self) -> Operand {
  proved require has_reached(@figures, @invoice, :net)
  claim has_reached(@figures, @invoice, :gross) and is_operand_for(result, :total(:net), @figures)

  net = @invoice.totals.net
  by_items = @sum_of_items()
  by_bases = @sum_of(it => it.role is :tax_base(_))
  proof {
    items_add_up(@figures, @invoice, :net)
    operands_add_pile(by_items.operands, @figures, items_of(@invoice), @invoice)
    groups_add_up(@figures, @invoice, :net)
    operands_add_pile(by_bases.operands, @figures, :bases, @invoice)
  }

  if @adds_up_to(by_bases.operands, net) and not @adds_up_to(by_items.operands, net) {
    @add(:total(:net), net, by_bases, other_ways: [by_items.operands])
  } else {
    @add(:total(:net), net, by_items, other_ways: [by_bases.operands])
  }
}

// If the total VAT is left out, its parts go straight into the gross total.
fn Worksheet.add_gross(edit self, net: Operand) -> Operand {
  proved require has_reached(@figures, @invoice, :gross)
    and is_operand_for(net, :total(:net), @figures)
  claim has_reached(@figures, @invoice, :due) and is_operand_for(result, :total(:gross), @figures)

  taxes = @sum_of(it => it.role is :tax(_))
  proof groups_add_up(@figures, @invoice, :gross)
  proof operands_add_pile(taxes.operands, @figures, :taxes, @invoice)
  operands: List<Operand> = match @invoice.totals.tax {
    some(tax) => [net, @add(:total(:tax), tax, taxes)]
    none => [net] + taxes.operands
  }

  @add(:total(:gross), @invoice.totals.gross, sum(operands))
}

fn Worksheet.add_due(edit self, gross: Operand) {
  proved require has_reached(@figures, @invoice, :due)
    and is_operand_for(gross, :total(:gross), @figures)
  claim has_reached(@figures, @invoice, :end)

  totals = @invoice.totals
  var operands: List<Operand> = [gross]
  if totals.prepaid is some(prepaid) {
    operands.push(@add(:total(:prepaid), prepaid, given(prepaid)).negated())
  }

  if totals.rounding is some(rounding) {
    operands.push(@add(:total(:rounding), rounding, given(rounding)))
  }

  _ = @add(:total(:due), totals.due, sum(operands))
}

fn Worksheet.adds_up_to(self, operands: [Operand], amount: Amount) -> Bool {
  claim if are_within(operands, @figures)
      and every figure in @figures { is_as_stated(figure, @invoice) } {
    result == (operands_total(operands, @figures, @invoice, :stated) == amount.value.units)
  }

  operands.sum(operand => i128(operand.sign() * @figures[operand.figure].stated.units))
    == amount.value.units
}

fn Worksheet.sum_of(self, is_part: fn(Figure) -> Bool) -> Formula {
  claim result.operation == :sum and counts_each_once(result.operands, @figures, is_part)

  var operands = List<Operand>()
  for at, figure in @figures {
    if is_part(figure) {
      operands.push(Operand { figure: at, is_subtracted: figure.is_deducted })
    }
  }

  sum(operands)
}

// `basis` is what a percentage is taken of.
fn figured(method: Method, stated: Amount, basis: [Operand]) -> Formula {
  match method {
    :flat(_) | :bare_percent(_) => given(stated)
    :quoted(quote) => priced(quote)
    :percent_of_goods(percent) | :percent_of_basis(percent, _) => Formula {
      operation: :percent(percent),
      operands: basis,
    }
  }
}

fn sum(operands: [Operand]) -> Formula { Formula { operation: :sum, operands } }

fn priced(quote: Quote) -> Formula { Formula { operation: :priced(quote.pricing()) } }

fn given(amount: Amount) -> Formula { Formula { operation: :given(amount.value) } }
