import ../reading/syntax { Syntax }
import ../samples { Sample }
import ../testing/own_xml { group_xml, invoice_xml, line_xml, totals_xml }
import ../testing/reports { report_of }
import ../testing/standard_invoices { per_piece_invoice }

fn causes(xml: Str) -> List<Cause?> {
  report = report_of(xml)
  report.traces.map(trace => likely_cause(report, report.entry_at(trace.mistake)))
}

fn causes_after(original: Str, changed: Str) -> List<Cause?> {
  causes(Sample.clean.xml.replace(original, changed))
}

test "each sample has the mistakes that its title promises" {
  expect causes(Sample.per_hundred.xml) == [:other_price_base(100, 1)]
  expect causes(Sample.two_mistakes.xml) == [:other_percent(8, 5), :left_out(:adjustment(0))]
  expect causes(Sample.tax_by_line.xml) == [:tax_by_item]
  expect causes(Sample.misprint.xml) == [:digits_swapped]
  expect causes(Sample.clean.xml).is_empty()
  expect causes(Sample.xrechnung.xml) == [:other_price_base(100, 1)]
  expect causes(Sample.zugferd.xml) == [:left_out(:adjustment(2))]
}

test "the other usual slips are recognized" {
  expect causes_after("350.46", "350.45") == [:misrounded]
  expect causes_after("350.46", "350.20") == [:unit_price_rounded]
  expect causes_after("2940.16", "29401.60") == [:point_moved]
  expect causes_after("2940.16", "1440.16") == [:counted_twice(:total(:prepaid))]
  expect causes_after("3274.20", "4429.80") == [:wrong_sign(:line_adjustment(0, 0))]
  expect causes(invoice_xml(line_xml(5, 5, 19) + totals_xml(5, 5, 0))) == [:group_missing]
}

test "no cause is made up" {
  expect causes_after("350.46", "351.99") == [none]

  twins = line_xml(100, 100, 19).repeat(2) + group_xml(19, 100, 19) + totals_xml(100, 100, 19)
  expect causes(invoice_xml(twins)) == [none]
}

test "a near miss isn't put down to rounding, to tax by item or to swapped digits" {
  expect causes_after("350.46", "350.47") == [none]
  expect causes_after("2940.16", "2940.15") == [none]
  expect causes_after("2940.16", "4920.16") == [none]
  expect causes(Sample.tax_by_line.xml.replace("49.80", "49.81").replace("311.80", "311.81"))
    == [none]
}

test "a slip in a line's amount is recognized in its net, if the file doesn't state that amount" {
  (price, net, cause) = each(
    ("25.00", "12490", some(Cause.other_price_base(100, 1))),
    ("25.40", "115", some(Cause.unit_price_rounded)),
    ("25.001", "115", some(Cause.misrounded)),
    ("25.00", "125", some(Cause.left_out(:line_adjustment(0, 0)))),
    ("25.00", "12491", none),
  )
  var invoice = per_piece_invoice()
  (invoice.lines[0].price, invoice.lines[0].net) = (price, net)
  expect causes(invoice.xml(each(Syntax.all)))[0] == cause
}

test "a stated amount that's right isn't suspected of a slip in the line's net" {
  expect causes(Sample.per_hundred.xml.replace("419.52", "44137.92"))[0] is none
}
