// Which figures an invoice has, and what it states for each. Only claims use this.
import ./figure { Figure, Role }
import ./invoice { AdjustmentKind, Amount, Invoice, Line, Method }
import ./money { Percent }

pub spec fn amount_for(invoice: Invoice, role: Role) -> Amount? {
  match role {
    :line_amount(at) => stated_amount(try invoice.lines.get(at))
    :line_basis(at, place) => {
      line = try invoice.lines.get(at)
      if amount_place(line) == place {
        none
      } else {
        stated_basis((try line.adjustments.get(place)).method)
      }
    }
    :line_adjustment(at, place) => (try invoice.lines.get(at)).adjustments.get(place)?.amount
    :line_net(at) => invoice.lines.get(at)?.net
    :basis(at) => stated_basis((try invoice.adjustments.get(at)).method)
    :adjustment(at) => invoice.adjustments.get(at)?.amount
    :tax_base(rate) => invoice.tax_groups.get(rate)?.base
    :tax(rate) => invoice.tax_groups.get(rate)?.tax
    :total(:lines) => invoice.totals.lines
    :total(:discounts) => invoice.totals.discounts
    :total(:charges) => invoice.totals.charges
    :total(:net) => invoice.totals.net
    :total(:tax) => invoice.totals.tax
    :total(:gross) => invoice.totals.gross
    :total(:prepaid) => invoice.totals.prepaid
    :total(:rounding) => invoice.totals.rounding
    :total(:due) => invoice.totals.due
  }
}

pub spec fn stated_basis(method: Method) -> Amount? {
  match method {
    :flat(basis) => basis
    :percent_of_basis(_, basis) => basis
    :quoted(_) | :percent_of_goods(_) | :bare_percent(_) => none
  }
}

pub spec fn stated_amount(line: Line) -> Amount? {
  place = amount_place(line) else return line.amount
  stated_basis((try line.adjustments.get(place)).method)
}

// A line's first basis counts as its stated amount if, with all the line's stated discounts and
// charges, it gives the stated net.
pub spec fn amount_place(line: Line) -> Size? {
  first = try line.adjustments.find_where(it => stated_basis(it.method) is not none)
  basis = try stated_basis(line.adjustments[first].method)
  gives_net =
    basis.value.units + stated_on_line(line, line.adjustments.size) == line.net.value.units
  if line.amount is none and gives_net { first } else { none }
}

// What a line's discounts and charges before `end` are stated to come to.
pub spec fn stated_on_line(line: Line, end: Int) -> Int {
  require 0 <= end <= line.adjustments.size

  line.adjustments[..end].sum(it => signed(it.kind, it.amount.value.units))
}

pub spec fn signed(kind: AdjustmentKind, amount: Int) -> Int {
  match kind {
    :charge => amount
    :discount => -amount
  }
}

pub spec fn has_rate(invoice: Invoice, rate: Percent) -> Bool {
  invoice.tax_groups.has(rate)
    or (any line in invoice.lines { line.rate == rate })
    or (any adjustment in invoice.adjustments { adjustment.rate == rate })
}

// A rate has a base and a tax even if its group is left out, and a line with a discount or a charge
// has an amount even if that's only worked out.
pub spec fn has_figure(invoice: Invoice, role: Role) -> Bool {
  match role {
    :line_amount(at) => invoice.lines.get(at) is some(line) and not line.adjustments.is_empty()
    :tax_base(rate) | :tax(rate) => has_rate(invoice, rate)
    else => amount_for(invoice, role) is not none
  }
}

// The figure has the amount's value and its source. One that's left out counts as zero.
pub spec fn repeats(figure: Figure, amount: Amount?) -> Bool {
  match amount {
    some(stated) => figure.stated == stated.value and figure.presence == :stated(stated.source)
    none => figure.stated == 0 and figure.presence == :missing
  }
}

pub spec fn times_listed(figures: [Figure], role: Role) -> Int {
  figures.count(figure => figure.role == role)
}
