// An invoice's lines, discounts and charges in gross amounts, for booking to cost centres.
import ./figure { Role }
import ./formula { Step }
import ./money { Euros, Money, Percent }
import ./report { Report }
import ./tax_shares { tax_shares }

// `role` is the figure that the net comes from.
pub data Row { role: Role, rate: Percent, net: Money, vat: Euros = 0 }

pub fn Row.gross(self) -> Euros { @net + @vat }

// How far the VAT is from what a calculator gives for this row alone.
pub fn Row.shift(self) -> Euros {
  @vat - Euros.units(Int(Step.percent(@rate).cents(@net.units)))
}

// The sums are the invoice's recomputed totals.
pub data Booking { rows: List<Row>, net: Money, vat: Euros, gross: Money }

pub fn booking_for(report: Report) -> Booking {
  var rows = net_rows(report)
  for rate in Set.of(rows.map(row => row.rate)) { add_vat(edit rows, rate) }

  (net, gross) = (report.entry(:total(:net)).correct, report.entry(:total(:gross)).correct)
  Booking { rows, net, vat: gross - net, gross }
}

fn net_rows(report: Report) -> List<Row> {
  var rows = List<Row>()
  for at, line in report.invoice.lines {
    rows.push(Row {
      role: :line_net(at),
      rate: line.rate,
      net: report.entry(:line_net(at)).correct,
    })
  }

  for at, adjustment in report.invoice.adjustments {
    amount = report.entry(:adjustment(at)).correct
    net = if adjustment.kind == :discount { -amount } else { amount }
    rows.push(Row { role: :adjustment(at), rate: adjustment.rate, net })
  }

  rows
}

fn add_vat(edit rows: List<Row>, rate: Percent) {
  shares = tax_shares(rows.map(row => row.net_at(rate)), rate)
  for at, share in shares {
    if rows[at].rate == rate { rows[at].vat = share }
  }
}

// What the row puts into a rate's base.
fn Row.net_at(self, rate: Percent) -> Money {
  if @rate == rate { @net } else { 0 }
}
