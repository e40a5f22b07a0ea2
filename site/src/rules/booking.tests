// The booking against the two model suppliers.
import ../reading/syntax { Syntax }
import ../testing/own_printer { report_on }
import ../testing/own_supplier { Faults, Ledger, Order, Rate, bill }
import ../testing/standard_printer { standard_report }
import ../testing/standard_supplier as standard

// A row's figure, its rate, and whether it's a discount.
type Source { role: Role, rate: Rate, is_discount: Bool = false }

// `careful` is what a supplier who makes no mistake would have stated.
fn expect_booking(booking: Booking, sources: [Source], careful: Ledger) {
  rows = booking.rows
  expect rows.map(row => (row.role, row.rate, row.net.units)) == sources.map(
    it => (
      it.role,
      it.rate.percent(),
      if it.is_discount { -careful[it.role] } else { careful[it.role] },
    )
  )

  for rate in Rate.all {
    at_rate = rows.filter(row => row.rate == rate.percent())
    expect at_rate.sum(row => row.vat.units) == (careful.get(:tax(rate.percent())) else 0)
    expect at_rate.all(row => (row.vat.units * 1000 - row.net.units * rate.tenths).abs() < 1000)

    // No cent is moved one way only for another to be moved back.
    expect at_rate.all(row => row.shift() >= 0) or at_rate.all(row => row.shift() <= 0)
  }

  expect rows.sum(row => row.net) == booking.net and booking.net.units == careful[:total(:net)]
  expect rows.sum(row => row.vat) == booking.vat
  expect rows.sum(row => row.gross()) == booking.gross
    and booking.gross.units == careful[:total(:gross)]
}

test "an invoice in the page's own format is booked as it should have been" (
  order: Order,
  faults: Faults,
) {
  var sources = List<Source>()
  for at, item in order.items {
    sources.push(Source { role: :line_net(at), rate: item.rate })
  }

  for at, extra in order.extras {
    sources.push(Source { role: :adjustment(at), rate: extra.rate, is_discount: extra.is_discount })
  }

  expect_booking(booking_for(report_on(faults.on(order))), sources, bill(order, []).printed)
}

test "an invoice in UBL or CII is booked as it's stated, if it adds up" (
  drawn: standard.Order,
  syntax: Syntax,
) {
  sent = standard.bill(drawn)
  var sources = List<Source>()
  for at, item in sent.order.items {
    sources.push(Source { role: :line_net(at), rate: item.rate })
  }

  for at, extra in sent.order.extras {
    sources.push(Source {
      role: :adjustment(at),
      rate: extra.rate,
      is_discount: not extra.is_charge,
    })
  }

  expect_booking(booking_for(standard_report(sent, syntax: syntax)), sources, sent.printed)
}
