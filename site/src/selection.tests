import ./testing/own_printer { Style, print }
import ./testing/own_supplier { Faults, Order }
import ./testing/reports { report_of }

test "each amount, quantity and price leads to the very element that states it" (
  order: Order,
  faults: Faults,
  style: Style,
) {
  careless = faults.on(order)
  printout = print(careless, style: style)
  report = report_of(printout.xml)
  for role in order.roles() {
    expect report.entry(role).stated().units == careless.printed[role]
    expect Selection { role, part: :amount }.source(report) == printout.amounts.get(role)
  }

  for role, quantity in printout.quantities {
    expect Selection { role, part: :quantity }.source(report) == quantity
    expect Selection { role, part: :price }.source(report) == printout.prices[role]
  }
}
