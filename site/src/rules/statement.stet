// Which figures an invoice has, and what it states for each. Only claims use this.
import ./figure { Figure, Role }
import ./invoice { Amount, Invoice }
import ./money { Percent }

pub spec fn amount_for(invoice: Invoice, role: Role) -> Amount? {
  match role {
    :line_amount(at) => (try invoice.lines.get(at)).discount?.before
    :line_discount(at) => (try invoice.lines.get(at)).discount?.amount
    :line_net(at) => invoice.lines.get(at)?.net
    :basis(at) => (try invoice.adjustments.get(at)).basis
    :adjustment(at) => invoice.adjustments.get(at)?.amount
    :tax_base(rate) => invoice.tax_groups.get(rate)?.base
    :tax(rate) => invoice.tax_groups.get(rate)?.tax
    :total(:lines) => invoice.totals.lines
    :total(:discounts) => invoice.totals.discounts
    :total(:charges) => invoice.totals.charges
    :total(:net) => invoice.totals.net
    :total(:tax) => invoice.totals.tax
    :total(:gross) => invoice.totals.gross
    :total(:prepaid) => invoice.totals.prepaid
    :total(:rounding) => invoice.totals.rounding
    :total(:due) => invoice.totals.due
  }
}

pub spec fn has_rate(invoice: Invoice, rate: Percent) -> Bool {
  invoice.tax_groups.has(rate)
    or (any line in invoice.lines { line.rate == rate })
    or (any adjustment in invoice.adjustments { adjustment.rate == rate })
}

// A rate has a base and a tax even if its group is left out.
pub spec fn has_figure(invoice: Invoice, role: Role) -> Bool {
  match role {
    :tax_base(rate) | :tax(rate) => has_rate(invoice, rate)
    else => amount_for(invoice, role) is not none
  }
}

// The figure has the amount's value and its source. One that's left out counts as zero.
pub spec fn repeats(figure: Figure, amount: Amount?) -> Bool {
  match amount {
    some(stated) => figure.stated == stated.value and figure.source == stated.source
    none => figure.stated == 0 and figure.source is none
  }
}

pub spec fn times_listed(figures: [Figure], role: Role) -> Int {
  figures.count(figure => figure.role == role)
}
