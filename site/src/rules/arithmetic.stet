// How an invoice is calculated, in cents, written from the brief with no formulas or positions.
// Only claims use this. It's what worksheet.stet is proved against, so keep the two apart.
import ./figure { Role }
import ./invoice { AdjustmentKind, Amount, Invoice, Line, Method, Quote }
import ./money { Percent, nearest }
import ./statement {
  amount_for, has_figure, has_rate, signed, stated_amount, stated_basis, stated_on_line,
}

part proofs/rates

pub spec fn adds_up(invoice: Invoice) -> Bool {
  every role: Role {
    if has_figure(invoice, role) {
      cents(invoice, role, :stated) == correct_cents(invoice, role)
    }
  }
}

// What a figure should be. Of the stated amounts, this reads only those that are taken as stated.
pub spec fn correct_cents(invoice: Invoice, role: Role) -> Int {
  match role {
    :line_amount(at) => if invoice.lines.get(at) is some(line) { priced(line.quote) } else { 0 }
    :line_basis(at, place) => if invoice.lines.get(at) is some(line) {
      correct_line_basis(line, place)
    } else {
      0
    }
    :line_adjustment(at, place) => if invoice.lines.get(at) is some(line) {
      line_adjustment_on(line, place, correct_line_basis(line, place))
    } else {
      0
    }
    :line_net(at) => if invoice.lines.get(at) is some(line) { line_net(line, :correct) } else { 0 }
    :basis(at) => correct_basis(invoice, at)
    :adjustment(at) => adjustment_amount(invoice, at, :correct)
    :tax_base(rate) => base_at(invoice, rate)
    :tax(rate) => percent_of(base_at(invoice, rate), rate)
    :total(:lines) => all_lines(invoice, :correct)
    :total(:discounts) => adjustments_of(invoice, :discount, :correct)
    :total(:charges) => adjustments_of(invoice, :charge, :correct)
    :total(:net) => net_total(invoice)
    :total(:tax) => total_tax(invoice)
    :total(:gross) => net_total(invoice) + total_tax(invoice)
    :total(:prepaid) => prepaid(invoice)
    :total(:rounding) => rounding(invoice)
    :total(:due) => net_total(invoice) + total_tax(invoice) - prepaid(invoice) + rounding(invoice)
  }
}

spec fn base_at(invoice: Invoice, rate: Percent) -> Int {
  lines_at(invoice, rate, :correct) + adjustments_at(invoice, rate, :correct)
}

spec fn net_total(invoice: Invoice) -> Int {
  all_lines(invoice, :correct) + all_adjustments(invoice, :correct)
}

spec fn total_tax(invoice: Invoice) -> Int {
  rates_of(invoice).sum(rate => percent_of(base_at(invoice, rate), rate))
}

spec fn prepaid(invoice: Invoice) -> Int { invoice.totals.prepaid?.value.units else 0 }

spec fn rounding(invoice: Invoice) -> Int { invoice.totals.rounding?.value.units else 0 }

// Figures can be read as they're stated, or as they should be. Where a line's amount isn't stated,
// it's worked out either way.
pub spec type Reading = stated | correct

pub spec fn cents(invoice: Invoice, role: Role, reading: Reading) -> Int {
  match reading {
    :stated if role is :line_amount(at) and invoice.lines.get(at) is some(line) =>
      stated_line_amount(line)
    :stated => amount_for(invoice, role)?.value.units else 0
    :correct => correct_cents(invoice, role)
  }
}

// By subtotals, the net total is the sum of the tax bases, and the sum of the lines stands for the
// lines if all have one rate. By sums, the base of an invoice with one rate takes in the sum of the
// discounts and the sum of the charges.
pub spec data Way { by_subtotals: Bool, by_sums: Bool }

// One step of the calculation: what a figure comes to from those just before it.
pub spec fn worked_out(invoice: Invoice, role: Role, way: Way, reading: Reading) -> Int {
  match role {
    :line_basis(at, place)
      if invoice.lines.get(at) is some(line) and place < line.adjustments.size => line_basis_on(
        line,
        place,
        cents(invoice, :line_amount(at), reading),
        on_line(line, place, reading),
      )
    :line_adjustment(at, place) if invoice.lines.get(at) is some(line) => {
      basis: Role = if has_figure(invoice, :line_basis(at, place)) {
        :line_basis(at, place)
      } else {
        :line_amount(at)
      }

      line_adjustment_on(line, place, cents(invoice, basis, reading))
    }
    :line_net(at) if invoice.lines.get(at) is some(line) and not line.adjustments.is_empty() =>
      cents(invoice, :line_amount(at), reading) + on_line(line, line.adjustments.size, reading)
    :basis(at) if invoice.adjustments.get(at) is some(it) => basis_on(
      invoice,
      at,
      goods_at(invoice, it.rate, way.by_subtotals, reading),
      adjustments_before(invoice, it.rate, at, reading),
    )
    :adjustment(at)
      if invoice.adjustments.get(at) is some(it) and stated_basis(it.method) is not none =>
        adjustment_on(it.method, it.amount, cents(invoice, :basis(at), reading))
    :adjustment(at) if invoice.adjustments.get(at) is some(it) =>
      adjustment_on(it.method, it.amount, goods_at(invoice, it.rate, way.by_subtotals, reading))
    :tax_base(rate) if way.by_sums and has_one_rate(invoice, rate) =>
      goods_at(invoice, rate, way.by_subtotals, reading) + summed_adjustments(invoice, reading)
    :tax_base(rate) =>
      goods_at(invoice, rate, way.by_subtotals, reading) + adjustments_at(invoice, rate, reading)
    :tax(rate) => percent_of(cents(invoice, :tax_base(rate), reading), rate)
    :total(:lines) => all_lines(invoice, reading)
    :total(:discounts) => adjustments_of(invoice, :discount, reading)
    :total(:charges) => adjustments_of(invoice, :charge, reading)
    :total(:net) if way.by_subtotals => all_bases(invoice, reading)
    :total(:net) => cents(invoice, :total(:lines), reading) + summed_adjustments(invoice, reading)
    :total(:tax) => all_taxes(invoice, reading)
    :total(:gross) if invoice.totals.tax is none =>
      cents(invoice, :total(:net), reading) + all_taxes(invoice, reading)
    :total(:gross) => cents(invoice, :total(:net), reading) + cents(invoice, :total(:tax), reading)
    :total(:due) => cents(invoice, :total(:gross), reading) - prepaid(invoice) + rounding(invoice)
    else => correct_cents(invoice, role)  // No other figure goes into it.
  }
}

// From correct figures, every step gives the correct figure, by any way.
pub proof fn ways_agree(invoice: Invoice, role: Role, way: Way) {
  require has_figure(invoice, role)
  claim worked_out(invoice, role, way, :correct) == correct_cents(invoice, role)

  bases_add_up_to_net(invoice)
  kinds_add_up(invoice, :correct)
  if role is :basis(at) and invoice.adjustments.get(at) is some(it) {
    earlier_ones_add_up(invoice, it.rate, at)
  }

  if role is :tax_base(rate) and has_one_rate(invoice, rate) {
    prove adjustments_at(invoice, rate, :correct) == all_adjustments(invoice, :correct)
  }
}

// A basis is either worked out by one of the ways, or taken as stated.
pub proof fn basis_follows(invoice: Invoice, role: Role) {
  require has_figure(invoice, role), role is :basis(_) | :line_basis(_, _)
  claim any way: Way {
    worked_out(invoice, role, way, :stated) == cents(invoice, role, :stated)
  }

  if role is :basis(at) and invoice.adjustments.get(at) is some(it) {
    prove stated_before(invoice, it.rate, at) == adjustments_before(invoice, it.rate, at, :stated)
  }

  prove worked_out(invoice, role, Way { by_subtotals: true, by_sums: false }, :stated)
      == cents(invoice, role, :stated)
    or worked_out(invoice, role, Way { by_subtotals: false, by_sums: false }, :stated)
      == cents(invoice, role, :stated)
}

pub proof fn one_rate_has_all(invoice: Invoice, rate: Percent) {
  require has_one_rate(invoice, rate),
    invoice.totals.discounts is none,
    invoice.totals.charges is none
  claim every reading: Reading {
    summed_adjustments(invoice, reading) == adjustments_at(invoice, rate, reading)
  } by {
    kinds_add_up(invoice, reading)
  }
}

pub spec fn goods_at(invoice: Invoice, rate: Percent, by_subtotals: Bool, reading: Reading) -> Int {
  if by_subtotals and is_only_rate(invoice, rate) {
    cents(invoice, :total(:lines), reading)
  } else {
    lines_at(invoice, rate, reading)
  }
}

pub spec fn is_only_rate(invoice: Invoice, rate: Percent) -> Bool {
  invoice.lines.size > 0 and every line in invoice.lines { line.rate == rate }
}

pub spec fn has_one_rate(invoice: Invoice, rate: Percent) -> Bool {
  is_only_rate(invoice, rate) and every it in invoice.adjustments { it.rate == rate }
}

pub spec fn all_lines(invoice: Invoice, reading: Reading) -> Int {
  invoice.lines.sum(line => line_net(line, reading))
}

pub spec fn lines_at(invoice: Invoice, rate: Percent, reading: Reading) -> Int {
  invoice.lines.sum(line => if line.rate == rate { line_net(line, reading) } else { 0 })
}

pub spec fn all_adjustments(invoice: Invoice, reading: Reading) -> Int {
  range_list(0, invoice.adjustments.size).sum(at => signed_amount(invoice, at, reading))
}

// The charges less the discounts, where each sum that's stated stands for its parts.
pub spec fn summed_adjustments(invoice: Invoice, reading: Reading) -> Int {
  sum_or_parts(invoice, :total(:charges), :charge, reading)
    - sum_or_parts(invoice, :total(:discounts), :discount, reading)
}

pub spec fn sum_or_parts(
  invoice: Invoice,
  sum: Role,
  kind: AdjustmentKind,
  reading: Reading,
) -> Int {
  if has_figure(invoice, sum) {
    cents(invoice, sum, reading)
  } else {
    adjustments_of(invoice, kind, reading)
  }
}

pub spec fn adjustments_of(invoice: Invoice, kind: AdjustmentKind, reading: Reading) -> Int {
  range_list(0, invoice.adjustments.size).sum(at => if invoice.adjustments.get(at)?.kind == kind {
    adjustment_amount(invoice, at, reading)
  } else {
    0
  })
}

pub spec fn adjustments_at(invoice: Invoice, rate: Percent, reading: Reading) -> Int {
  adjustments_before(invoice, rate, invoice.adjustments.size, reading)
}

pub spec fn adjustments_before(invoice: Invoice, rate: Percent, end: Int, reading: Reading) -> Int {
  range_list(0, end).sum(at => if invoice.adjustments.get(at)?.rate == rate {
    signed_amount(invoice, at, reading)
  } else {
    0
  })
}

pub spec fn all_bases(invoice: Invoice, reading: Reading) -> Int {
  rates_of(invoice).sum(rate => cents(invoice, :tax_base(rate), reading))
}

pub spec fn all_taxes(invoice: Invoice, reading: Reading) -> Int {
  rates_of(invoice).sum(rate => cents(invoice, :tax(rate), reading))
}

pub spec fn rates_of(invoice: Invoice) -> [Percent] {
  opaque

  claim every rate: Percent { result.has(rate) == has_rate(invoice, rate) }
  claim result.all_distinct(rate => rate)

  used = invoice.lines.map(line => line.rate) + invoice.adjustments.map(it => it.rate)
  SpecSet.of(used + invoice.tax_groups.keys()).keys()
}

pub spec fn line_net(line: Line, reading: Reading) -> Int {
  match reading {
    :stated => line.net.value.units
    :correct => priced(line.quote) + correct_on_line(line, line.adjustments.size)
  }
}

// What a line's discounts and charges before `end` come to.
pub spec fn on_line(line: Line, end: Int, reading: Reading) -> Int {
  require 0 <= end <= line.adjustments.size

  match reading {
    :stated => stated_on_line(line, end)
    :correct => correct_on_line(line, end)
  }
}

spec fn correct_on_line(line: Line, end: Int) -> Int {
  decreases end

  last = line.adjustments.get(end - 1) else return 0
  earlier = correct_on_line(line, end - 1)
  basis = line_basis_on(line, end - 1, priced(line.quote), earlier)
  earlier + signed(last.kind, line_adjustment_on(line, end - 1, basis))
}

spec fn correct_line_basis(line: Line, place: Int) -> Int {
  line_basis_on(line, place, priced(line.quote), correct_on_line(line, place))
}

// What a line's adjustment is taken of, given the line's amount and its earlier adjustments. It's
// the stated figures that show which of those a basis follows from.
spec fn line_basis_on(line: Line, place: Int, amount: Int, earlier: Int) -> Int {
  adjustment = line.adjustments.get(place) else return 0
  stated = stated_basis(adjustment.method)?.value.units else return amount
  if stated == stated_line_amount(line) {
    amount
  } else if stated == stated_line_amount(line) + stated_on_line(line, place) {
    amount + earlier
  } else {
    stated
  }
}

spec fn stated_line_amount(line: Line) -> Int {
  stated_amount(line)?.value.units else priced(line.quote)
}

spec fn line_adjustment_on(line: Line, place: Int, basis: Int) -> Int {
  adjustment = line.adjustments.get(place) else return 0
  adjustment_on(adjustment.method, adjustment.amount, basis)
}

pub spec fn signed_amount(invoice: Invoice, at: Int, reading: Reading) -> Int {
  adjustment = invoice.adjustments.get(at) else return 0
  signed(adjustment.kind, adjustment_amount(invoice, at, reading))
}

pub spec fn adjustment_amount(invoice: Invoice, at: Int, reading: Reading) -> Int {
  adjustment = invoice.adjustments.get(at) else return 0
  match reading {
    :stated => adjustment.amount.value.units
    :correct => adjustment_on(adjustment.method, adjustment.amount, correct_basis(invoice, at))
  }
}

spec fn correct_basis(invoice: Invoice, at: Int) -> Int {
  rate = invoice.adjustments.get(at)?.rate else return 0
  basis_on(invoice, at, lines_at(invoice, rate, :correct), correct_before(invoice, rate, at))
}

// What a rate's discounts and charges before `end` should come to. Each may rest on those before
// it.
spec fn correct_before(invoice: Invoice, rate: Percent, end: Int) -> Int {
  decreases end

  last = invoice.adjustments.get(end - 1) else return 0
  earlier = correct_before(invoice, rate, end - 1)
  if last.rate != rate { return earlier }
  basis = basis_on(invoice, end - 1, lines_at(invoice, rate, :correct), earlier)
  earlier + signed(last.kind, adjustment_on(last.method, last.amount, basis))
}

// What an adjustment is taken of, given the lines and the earlier adjustments at its rate. It's the
// stated figures that show which of those a basis follows from.
pub spec fn basis_on(invoice: Invoice, at: Int, goods: Int, earlier: Int) -> Int {
  adjustment = invoice.adjustments.get(at) else return 0
  stated = stated_basis(adjustment.method)?.value.units else return goods
  rate = adjustment.rate
  if are_stated_goods(invoice, rate, stated) {
    goods
  } else if are_stated_goods(invoice, rate, stated - stated_before(invoice, rate, at)) {
    goods + earlier
  } else {
    stated
  }
}

pub spec fn are_stated_goods(invoice: Invoice, rate: Percent, amount: Int) -> Bool {
  amount == lines_at(invoice, rate, :stated)
    or (is_only_rate(invoice, rate) and amount == invoice.totals.lines.value.units)
}

pub spec fn stated_before(invoice: Invoice, rate: Percent, end: Int) -> Int {
  range_list(0, end).sum(at => if invoice.adjustments.get(at) is some(it) and it.rate == rate {
    signed(it.kind, it.amount.value.units)
  } else {
    0
  })
}

spec fn adjustment_on(method: Method, stated: Amount, basis: Int) -> Int {
  match method {
    :flat(_) | :bare_percent(_) => stated.value.units
    :quoted(quote) => priced(quote)
    :percent_of_goods(percent) | :percent_of_basis(percent, _) => percent_of(basis, percent)
  }
}

// Quantities, prices and percentages are in millionths.
spec fn priced(quote: Quote) -> Int {
  nearest(quote.quantity.value.units * quote.price.value.units, quote.per * 10_000_000_000)
}

spec fn percent_of(amount: Int, percent: Percent) -> Int {
  nearest(amount * percent.units, 100_000_000)
}
