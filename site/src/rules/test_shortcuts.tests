// Invoices on which a total skips a subtotal. Each line is worth 100.00.
import ./test_xml { freight_xml, group_xml, invoice_xml, line_xml, totals_xml }

// Line 1 is 10.00 too high, but the sum of the lines and the base are right.
fn with_wrong_line(rest: Str) -> Text {
  invoice_xml(line_xml(100, 110, 19) + line_xml(100, 100, 19) + rest)
}

pub fn net_from_lines_xml() -> Text {
  with_wrong_line(group_xml(19, 200, 38) + totals_xml(200, 210, 38))
}

pub fn vat_from_lines_xml() -> Text {
  with_wrong_line(group_xml(19, 200, 39.90) + totals_xml(200, 200, 39.90))
}

// The base leaves out the freight, but the net total is right.
pub fn gross_from_bases_xml() -> Text {
  items = line_xml(100, 100, 19).repeat(2) + freight_xml(50)
  invoice_xml(items + group_xml(19, 200, 38) + totals_xml(200, 250, 38, gross: 238))
}

// Line 1 is 10.00 too high. There's no group for line 2's 7%, but the total VAT includes its tax.
pub fn group_missing_xml() -> Text {
  lines = line_xml(100, 110, 19) + line_xml(100, 100, 7)
  invoice_xml(lines + group_xml(19, 110, 20.90) + totals_xml(210, 210, 27.90))
}
