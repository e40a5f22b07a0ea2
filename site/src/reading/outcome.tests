import ../samples { Sample }
import ../testing/own_xml { group_xml, invoice_xml, line_xml, totals_xml }
import ../testing/standard_invoices { simple_invoice }
import ../testing/standard_xml { TestAdjustment }
import ./syntax { Syntax }

test "an invoice that works out to an impossible sum is refused" {
  huge = Sample.clean.xml.replace(">3<", ">999999999<").replace("1284.00", "999999999")
  expect examine(huge) is :unreadable(problem) and problem.message.contains("twelve digits")
  expect examine(Sample.clean.xml) is :checked(_)
}

// A line at 0% whose price is for a thousandth of it.
fn large_line(price: Str, net: Str) -> Text {
  line_xml(1, 2, 0)
    .replace(">1<", ">1000<")
    .replace(">1.00<", ">{price}<")
    .replace(">2.00<", ">{net}<")
}

test "the largest amount that the format allows is checked to the cent" {
  rest = group_xml(0, 999_999_999_999.99, 0) + totals_xml(999_999_999_999.99, 999_999_999_999.99, 0)
  for (price, mistakes) in [("999999999.99999", 0), ("999999999.99998", 1)] {
    outcome = examine(invoice_xml(large_line(price, "999999999999.99") + rest))
    expect outcome is :checked(report) and report.traces.size == mistakes
  }
}

test "an invoice is refused if only its corrected total is too large" {
  xml = invoice_xml(large_line("600000000", "1").repeat(2) + totals_xml(2, 2, 0))
  expect examine(xml) is :unreadable(problem) and problem.message.contains("twelve digits")
}

test "so is one with a line whose amount is too large, though no file states that" {
  var invoice = simple_invoice()
  invoice.lines[0].adjustments = [TestAdjustment { amount: "1" }]
  (invoice.lines[0].quantity, invoice.lines[0].price) = ("999999999", "999999999")
  expect examine(invoice.xml(each(Syntax.all))) is :unreadable(problem)
    and problem.message.contains("twelve digits")
}
