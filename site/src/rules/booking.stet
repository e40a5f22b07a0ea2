// An invoice's lines, discounts and charges in gross amounts, for booking to cost centres.
import ./arithmetic {
  adjustments_at, all_adjustments, all_lines, correct_cents, lines_at, rates_of, signed_amount,
  sum_by_rate,
}
import ./figure { Role }
import ./formula { Operation }
import ./invoice { Invoice }
import ./money { Euros, Money, Percent, nearest }
import ./report { Report }
import ./statement { signed }
import ./tax_shares { is_within_a_cent, tax_shares }

part proofs/booking

// `role` is the figure that the net comes from.
pub data Row { role: Role, rate: Percent, net: Money, vat: Euros = 0 }

pub fn Row.gross(self) -> Euros {
  claim result.units == @net.units + @vat.units

  @net + @vat
}

// How far the VAT is from what a calculator gives for this row alone.
pub fn Row.shift(self) -> Euros {
  @vat - Euros.units(Int(Operation.percent(@rate).cents(@net.units)))
}

// The sums are the invoice's recomputed totals.
pub data Booking { rows: List<Row>, net: Money, vat: Euros, gross: Money }

pub fn booking_for(report: Report) -> Booking {
  spec invoice = report.invoice
  claim are_rows_for(result.rows, invoice)
  claim every row in result.rows { is_within_a_cent(row.vat, row.net, row.rate) }

  // What's booked is what's owed, at each rate and in all.
  claim every rate: Percent {
    vat_at(result.rows, rate) == correct_cents(invoice, :tax(rate))
  }

  claim result.net.units == correct_cents(invoice, :total(:net))
  claim result.vat.units == correct_cents(invoice, :total(:tax))
  claim result.gross.units == correct_cents(invoice, :total(:gross))

  // Each column adds up to the last row.
  claim result.rows.sum(row => row.net.units) == result.net.units
  claim result.rows.sum(row => row.vat.units) == result.vat.units
  claim result.rows.sum(row => row.net.units + row.vat.units) == result.gross.units

  var rows = net_rows(report)
  spec bare = rows
  rates = Set.of(rows.map(row => row.rate))
  for rate in rates {
    invariant differ_only_in_vat(rows, bare)
    invariant every row in rows {
      _rest.has(row.rate) or is_within_a_cent(row.vat, row.net, row.rate)
    }

    invariant every done: Percent { _rest.has(done) or is_taxed(rows, done) }

    add_vat(edit rows, rate)
  }

  proof nets_add_up(rows, invoice)
  proof taxes_add_up(rows, invoice)

  (net, gross) = (report.entry(:total(:net)).correct, report.entry(:total(:gross)).correct)
  Booking { rows, net, vat: gross - net, gross }
}

// There's a row for each line, then one for each discount and charge, and no other.
spec fn are_rows_for(rows: [Row], invoice: Invoice) -> Bool {
  rows.size == invoice.lines.size + invoice.adjustments.size
    and (every at, line in invoice.lines {
      is_row(rows[at], :line_net(at), line.rate, correct_cents(invoice, :line_net(at)))
    })
    and every at, it in invoice.adjustments {
      net = signed(it.kind, correct_cents(invoice, :adjustment(at)))
      is_row(rows[invoice.lines.size + at], :adjustment(at), it.rate, net)
    }
}

spec fn is_row(row: Row, role: Role, rate: Percent, net: Int) -> Bool {
  row.role == role and row.rate == rate and row.net.units == net
}

spec fn vat_at(rows: [Row], rate: Percent) -> Int {
  rows.sum(row => if row.rate == rate { row.vat.units } else { 0 })
}

fn net_rows(report: Report) -> List<Row> {
  claim are_rows_for(result, report.invoice)

  var rows = List<Row>()
  for at, line in report.invoice.lines {
    rows.push(Row {
      role: :line_net(at),
      rate: line.rate,
      net: report.entry(:line_net(at)).correct,
    })
  }

  for at, adjustment in report.invoice.adjustments {
    amount = report.entry(:adjustment(at)).correct
    net = if adjustment.kind == :discount { -amount } else { amount }
    rows.push(Row { role: :adjustment(at), rate: adjustment.rate, net })
  }

  rows
}

fn add_vat(edit rows: List<Row>, rate: Percent) {
  claim differ_only_in_vat(rows, old rows)
  claim every at, row in rows {
    if row.rate == rate { is_within_a_cent(row.vat, row.net, rate) } else { row == (old rows)[at] }
  }

  claim is_taxed(rows, rate)
  claim every other: Percent {
    other == rate or is_taxed(rows, other) == is_taxed(old rows, other)
  }

  shares = tax_shares(rows.map(row => row.net_at(rate)), rate)
  for at, share in shares {
    if rows[at].rate == rate { rows[at].vat = share }
  }
}

// What the row puts into a rate's base.
fn Row.net_at(self, rate: Percent) -> Money {
  if @rate == rate { @net } else { 0 }
}
