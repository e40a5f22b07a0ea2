// Invoices in the page's own format that several tests use.
import ../rules/money { Euros }
import ../samples { Sample }
import ../testing/own_xml { freight_xml, group_xml, invoice_xml, line_xml, totals_xml }
import ./own_xml { freight_xml, group_xml, invoice_xml, line_xml, rebate_xml, totals_xml }

// Two lines are worth 100.00 each. Line 1 is 10.00 too high, but the sum of the lines and the base
// are right, so a later total can skip those.
fn with_wrong_line(rest: Str) -> Text {
  invoice_xml(line_xml(100, 110, 19) + line_xml(100, 100, 19) + rest)
}

pub fn net_from_lines_xml() -> Text {
  with_wrong_line(group_xml(19, 200, 38) + totals_xml(200, 210, 38))
}

pub fn vat_from_lines_xml() -> Text {
  with_wrong_line(group_xml(19, 200, 39.90) + totals_xml(200, 200, 39.90))
}

// The base leaves out the freight, and the gross total skips the net total, which is right.
pub fn gross_from_bases_xml() -> Text {
  items = line_xml(100, 100, 19).repeat(2) + freight_xml(50)
  invoice_xml(items + group_xml(19, 200, 38) + totals_xml(200, 250, 38, gross: 238))
}

// Line 1 is 10.00 too high. There's no group for line 2's 7%, but the total VAT includes its tax.
pub fn group_missing_xml() -> Text {
  lines = line_xml(100, 110, 19) + line_xml(100, 100, 7)
  invoice_xml(lines + group_xml(19, 110, 20.90) + totals_xml(210, 210, 27.90))
}

// Each line is worth 10.00. Those at the `wrong` positions state 11.00, which the totals carry.
pub fn long_invoice_xml(line_count: Size, wrong: [Size]) -> Text {
  lines = List.filled_by(line_count, at => line_xml(10, if wrong.has(at) { 11 } else { 10 }, 19))
  euros = 10 * line_count + wrong.size
  (net, tax) = (Euros(euros), Euros.units(19 * euros))
  invoice_xml("\n{lines.join("\n")}\n{group_xml(19, net, tax)}\n{totals_xml(net, net, tax)}")
}

// Forty lines at two rates, with freight and a rebate. Line 1's price per hundred is charged per
// piece, which the rest carries.
pub fn wide_invoice_xml() -> Text {
  first = line_xml(25, 12_500, 19).replace(">1<", ">500<").replace("<Price>", "<Price per='100'>")
  lines = first + line_xml(10, 10, 19).repeat(37) + line_xml(10, 10, 7).repeat(2)
  groups = group_xml(19, 12_533.90, 2381.44) + group_xml(7, 20, 1.40)
  rest = freight_xml(50) + rebate_xml(3, 386.10) + groups + totals_xml(12_890, 12_553.90, 2382.84)
  invoice_xml(lines + rest)
}

// The sample that the page opens with, after a change.
pub fn changed_sample(original: Str, replacement: Str) -> Text {
  expect Sample.per_hundred.xml.contains(original)
  Sample.per_hundred.xml.replace(original, replacement)
}
