import ../rules/figure { Role }
import ../samples { Sample }
import ../testing/own_invoices { gross_from_bases_xml, net_from_lines_xml, vat_from_lines_xml }
import ../testing/own_printer { report_on }
import ../testing/own_supplier { Faults, Order, bill }
import ../testing/own_xml { group_xml, invoice_xml, line_xml, totals_xml }
import ../testing/reports { report_of }
import ../testing/standard_printer { standard_report }
import ../testing/standard_supplier as standard

fn rows(sample: Sample, role: Role) -> List<Text> { rows_in(sample.xml, role) }

fn rows_in(xml: Str, role: Role) -> List<Text> {
  report = report_of(xml)
  working(report, report.entry(role)).map(row => "{row.label} | {row.from_stated} | {row.correct}")
}

test "freight by the hundred kilos shows its one rounding" {
  expect rows(:per_hundred, :adjustment(0)) == [
    "Quantity | 186 | 186",
    "× Price | 24,75 | 24,75",
    "÷ Units that the price is for | 100 | 100",
    "= Exactly | 46,035 | 46,035",
    "Rounded to cents | 46,04 | 46,04",
  ]
}

test "tax is shown on the stated base and on the correct one" {
  expect rows(:per_hundred, :tax(19)) == [
    "Base for 19% | 2.195,69 | 652,04",
    "× 19%, exactly | 417,1811 | 123,8876",
    "Rounded to cents | 417,18 | 123,89",
  ]
}

test "a base takes off a discount, and leaves out the other rate" {
  expect rows(:clean, :tax_base(19)) == [
    "Line 1 net | 3.274,20 | 3.274,20",
    "+ Line 2 net | 350,46 | 350,46",
    "− Framework discount | 72,49 | 72,49",
    "+ Freight | 76,55 | 76,55",
    "= Total | 3.628,72 | 3.628,72",
  ]
}

test "a figure that skips a subtotal shows the figures that it really follows from" {
  expect rows_in(net_from_lines_xml(), :total(:net)) == [
    "Line 1 net | 110,00 | 100,00",
    "+ Line 2 net | 100,00 | 100,00",
    "= In place of “Sum of lines” | 210,00 | 200,00",
    "= Total | 210,00 | 200,00",
  ]
  expect rows_in(vat_from_lines_xml(), :tax(19)) == [
    "Line 1 net | 110,00 | 100,00",
    "+ Line 2 net | 100,00 | 100,00",
    "= In place of “Base for 19%” | 210,00 | 200,00",
    "× 19%, exactly | 39,90 | 38,00",
    "Rounded to cents | 39,90 | 38,00",
  ]
  expect rows_in(gross_from_bases_xml(), :total(:gross)) == [
    "Base for 19% | 200,00 | 250,00",
    "= In place of “Net total” | 200,00 | 250,00",
    "+ Total VAT | 38,00 | 47,50",
    "= Total | 238,00 | 297,50",
  ]
}

test "a missing group's tax on nothing but a discount is taken of a negative total" {
  discount = "<Discount><Reason>Credit</Reason><TaxRate>7</TaxRate><Amount>100</Amount></Discount>"
  rest = group_xml(19, 200, 38) + totals_xml(200, 100, 31)
  expect rows_in(invoice_xml(line_xml(100, 200, 19) + discount + rest), :total(:tax))[..3] == [
    "− Credit | 100,00 | 100,00",
    "= Total | −100,00 | −100,00",
    "× 7%, exactly | −7,00 | −7,00",
  ]
}

// Reads a number as the page writes it, in millionths.
fn millionths(text: Str) -> i128 {
  plain = text.replace(".", "").replace("…", "").replace("−", "")
  (whole, decimals) = plain.cut(',')
  digits = "{whole}{(decimals else "").pad_end(6).replace(" ", "0")}"
  size = digits.to_int() else panic("it isn't a number")
  if text.starts_with("−") { -size } else { size }
}

// Works down a column as a clerk would. Each row is a label and the number beside it.
fn expect_checkable(column: [(Text, Text)]) {
  var total: i128 = 0
  for at, (label, text) in column {
    value = millionths(text)
    if label == "= Total" { expect value == total }
    if label.starts_with("= In place of") {
      // A sum of no charges has no row before it.
      afresh = if column.get(at - 1) is some(("Rounded to cents", rounded)) {
        millionths(rounded)
      } else {
        total
      }

      expect value == if label.ends_with("taken off") { -afresh } else { afresh }
      total = 0
    }

    if label.strip_prefix("× ")?.strip_suffix("%, exactly") is some(percent) {
      expect value == millionths(column[at - 1].1) * millionths(percent) / 100_000_000
    }

    if label == "Rounded to cents" {
      exact = millionths(column[at - 1].1)
      expect value.abs() == (exact.abs() + 5_000) / 10_000 * 10_000 and value * exact >= 0
    }

    total += if label.starts_with("− ") { -value } else { value }
  }
}

test "each working adds up as it's written, and ends at the correct amount" (
  order: Order,
  faults: Faults,
) {
  report = report_on(faults.on(order))
  for role, cents in bill(order, []).printed {
    shown = working(report, report.entry(role))
    expect_checkable(shown.map(row => (row.label, row.from_stated)))
    expect_checkable(shown.map(row => (row.label, row.correct)))
    expect millionths(shown[shown.size - 1].correct) == i128(cents) * 10_000
  }
}

test "a carried figure follows, to the cent, from the stated figures that its working shows" (
  order: Order,
  faults: Faults,
) {
  sent = faults.on(order)
  report = report_on(sent)
  for entry in report.audit.entries.filter(entry => entry.verdict == :carried) {
    shown = working(report, entry)
    expect_checkable(shown.map(row => (row.label, row.from_stated)))
    expect millionths(shown[shown.size - 1].from_stated)
      == i128(sent.printed[entry.figure.role]) * 10_000
    for row in shown {
      input = report.entry_at(row.input else continue).figure.role
      expect millionths(row.from_stated) == i128(sent.printed[input]) * 10_000
    }
  }
}

test "in UBL and CII too, each working adds up, and leads to a carried figure's stated amount" (
  order: standard.Order,
  faults: standard.Faults,
) {
  report = standard_report(standard.bill(order, faults: faults))
  for entry in report.audit.entries {
    shown = working(report, entry)
    expect_checkable(shown.map(row => (row.label, row.from_stated)))
    expect_checkable(shown.map(row => (row.label, row.correct)))
    expect shown[shown.size - 1].correct == page_notation.amount(entry.correct)
    if entry.verdict == :carried {
      expect shown[shown.size - 1].from_stated == page_notation.amount(entry.stated())
    }
  }
}
