// Every line, discount and charge is in just one rate's base.
part of arithmetic

proof fn bases_add_up_to_net(invoice: Invoice) {
  claim all_bases(invoice, :correct) == net_total(invoice)

  rates = rates_of(invoice)
  sum_by_rate(
    invoice.lines,
    line => line.rate,
    line => line_net(line, :correct),
    rates,
    rate => lines_at(invoice, rate, :correct),
  )
  sum_by_rate(
    range_list(0, invoice.adjustments.size),
    at => invoice.adjustments.get(at)?.rate else 0,
    at => signed_amount(invoice, at, :correct),
    rates,
    rate => adjustments_at(invoice, rate, :correct),
  )
}

proof fn kinds_add_up(invoice: Invoice, reading: Reading) {
  claim adjustments_of(invoice, :charge, reading) - adjustments_of(invoice, :discount, reading)
    == all_adjustments(invoice, reading)
}

proof fn earlier_ones_add_up(invoice: Invoice, rate: Percent, end: Int) {
  require 0 <= end <= invoice.adjustments.size
  claim correct_before(invoice, rate, end) == adjustments_before(invoice, rate, end, :correct)

  if end > 0 { earlier_ones_add_up(invoice, rate, end - 1) }
}

pub proof fn sum_by_rate<T>(
  items: [T],
  rate_of: fn(T) -> Percent,
  amount: fn(T) -> Int,
  rates: [Percent],
  subtotal: fn(Percent) -> Int,
) {
  require rates.all_distinct(rate => rate), every item in items { rates.has(rate_of(item)) }
  require every rate in rates {
    subtotal(rate) == items.sum(item => if rate_of(item) == rate { amount(item) } else { 0 })
  }

  claim rates.sum(subtotal) == items.sum(amount)

  sum_by_rows_or_columns(
    items,
    rates,
    (item, rate) => if rate_of(item) == rate { amount(item) } else { 0 },
    amount,
    subtotal,
  )
}
