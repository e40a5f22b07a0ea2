// Writes the standard supplier's bill in UBL or CII. Each amount's element has a comment that says
// which figure it is.
import ../reading/syntax { Syntax }
import ../rules/figure { Role }
import ../rules/money { Euros }
import ../rules/report { Report }
import ../testing/own_supplier { Rate }
import ../testing/standard_supplier { Bill, Extra }
import ./reports { report_of }
import ./standard_xml { Category, TestAdjustment, TestGroup, TestInvoice, TestLine }

pub fn standard_report(sent: Bill, syntax: Syntax = :ubl) -> Report {
  report_of(print_standard(sent, syntax))
}

pub fn print_standard(sent: Bill, syntax: Syntax) -> Text {
  order = sent.order
  invoice = TestInvoice {
    lines: List.filled_by(order.items.size, at => line(sent, at)),
    adjustments: List.filled_by(order.extras.size, at => TestAdjustment {
      ..adjustment(sent, order.extras[at], :basis(at), :adjustment(at)),
      category: category(order.extras[at].rate),
    }),
    groups: order.rates().map(rate => TestGroup {
      category: category(rate),
      base: amount(sent, :tax_base(rate.percent())),
      tax: amount(sent, :tax(rate.percent())),
    }),
    total_lines: amount(sent, :total(:lines)),
    discounts: amount(sent, :total(:discounts)),
    charges: amount(sent, :total(:charges)),
    net: amount(sent, :total(:net)),
    tax: amount(sent, :total(:tax)),
    gross: amount(sent, :total(:gross)),
    prepaid: amount(sent, :total(:prepaid)),
    rounding: amount(sent, :total(:rounding)),
    due: amount(sent, :total(:due)),
  }

  invoice.xml(syntax)
}

// What ends the element of one of the bill's figures.
pub fn comment_for(sent: Bill, role: Role) -> Text {
  "<!--{sent.order.roles().find(role) else panic("the bill has no such figure")}-->"
}

fn amount(sent: Bill, role: Role) -> Text {
  cents = sent.printed.get(role) else return ""
  "{Euros.units(cents)}{comment_for(sent, role)}"
}

fn line(sent: Bill, at: Size) -> TestLine {
  item = sent.order.items[at]
  TestLine {
    number: "{10 * (at + 1)}",
    quantity: "{item.quantity}",
    price: "{Euros.units(item.price)}00",
    per: "{item.per.units}.0",
    category: category(item.rate),
    adjustments: List.filled_by(
      item.extras.size,
      place => adjustment(
        sent,
        item.extras[place],
        :line_basis(at, place),
        :line_adjustment(at, place),
      ),
    ),
    net: amount(sent, :line_net(at)),
  }
}

fn adjustment(sent: Bill, extra: Extra, basis: Role, role: Role) -> TestAdjustment {
  TestAdjustment {
    is_charge: extra.is_charge,
    percent: extra.tenths.map(tenths => "{tenths / 10}.{tenths % 10}") else "",
    basis: amount(sent, basis),
    amount: amount(sent, role),
  }
}

fn category(rate: Rate) -> Category {
  if rate == :exempt {
    Category { code: "O", rate: "" }
  } else {
    Category { rate: "{rate.percent()}" }
  }
}
