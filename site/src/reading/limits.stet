// What's refused in every format, besides the numbers that values.stet won't read.
import ../rules/invoice { Invoice, TaxGroup }
import ../rules/money { Percent }
import ./element { Element, Problem }

// No real invoice comes near these, and a file with thousands of either would stall the page.
const most_adjustments = 100
const most_rates = 20

pub fn check_size(invoice: Invoice) {
  if invoice.adjustments.size > most_adjustments {
    fail Problem { message: "The format allows {most_adjustments} discounts and charges at most." }
  }

  rates =
    invoice.lines.map(line => line.rate) + invoice.adjustments.map(adjustment => adjustment.rate)
  if Set.of(rates + invoice.tax_groups.keys()).size > most_rates {
    fail Problem { message: "The format allows {most_rates} tax rates at most." }
  }
}

// `earlier` are the groups that were read before this one.
pub fn check_rate_is_new(rate: Percent, group: Element, earlier: Map<Percent, TaxGroup>) {
  if earlier.has(rate) {
    fail group.problem("repeats a rate. Each rate has one group, for its combined base.")
  }
}
