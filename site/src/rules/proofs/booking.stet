// The rows at a rate make up its base, so their shares of its tax make up the invoice's VAT.
part of booking

spec fn differ_only_in_vat(rows: [Row], others: [Row]) -> Bool {
  rows.size == others.size and every at, row in rows { row == Row { ..others[at], vat: row.vat } }
}

spec fn base_at(rows: [Row], rate: Percent) -> Int {
  rows.sum(row => if row.rate == rate { row.net.units } else { 0 })
}

spec fn is_taxed(rows: [Row], rate: Percent) -> Bool {
  vat_at(rows, rate) == nearest(base_at(rows, rate) * rate.units, 100_000_000)
}

proof fn nets_add_up(rows: [Row], invoice: Invoice) {
  require are_rows_for(rows, invoice)
  claim rows.sum(row => row.net.units) == correct_cents(invoice, :total(:net))

  count = invoice.lines.size

  // The first rows are the lines, and the rest are the discounts and charges.
  prove rows[..count].sum(row => row.net.units) == all_lines(invoice, :correct)
  prove rows[count..].sum(row => row.net.units) == all_adjustments(invoice, :correct)
}

proof fn rows_make_up_base(rows: [Row], invoice: Invoice, rate: Percent) {
  require are_rows_for(rows, invoice)
  claim base_at(rows, rate) == correct_cents(invoice, :tax_base(rate))

  count = invoice.lines.size

  // The first rows are the lines, and the rest are the discounts and charges.
  prove base_at(rows[..count], rate) == lines_at(invoice, rate, :correct)
  prove base_at(rows[count..], rate) == adjustments_at(invoice, rate, :correct)
}

proof fn taxes_add_up(rows: [Row], invoice: Invoice) {
  require are_rows_for(rows, invoice), every rate: Percent { is_taxed(rows, rate) }
  claim every rate: Percent { vat_at(rows, rate) == correct_cents(invoice, :tax(rate)) }
  claim rows.sum(row => row.vat.units) == correct_cents(invoice, :total(:tax))

  prove every rate: Percent { vat_at(rows, rate) == correct_cents(invoice, :tax(rate)) } by {
    rows_make_up_base(rows, invoice, rate)
  }

  sum_by_rate(
    rows,
    row => row.rate,
    row => row.vat.units,
    rates_of(invoice),
    rate => vat_at(rows, rate),
  )
}
