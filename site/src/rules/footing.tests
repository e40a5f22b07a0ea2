import ../reading/syntax { Syntax }
import ../samples { Sample }
import ../testing/reports { report_of }
import ../testing/standard_invoices { one_line_invoice }
import ../testing/standard_xml { Category, TestAdjustment }

fn footings(xml: Str) -> List<Footing> {
  report = report_of(xml)
  report.audit.entries.filter_map(entry => footing_of(entry.figure, report))
}

test "the percentage and the basis settle the footing, on a line as on the whole invoice" {
  (percent, basis, footing) = each(
    ("", "", Footing.flat),
    ("", "1000", Footing.flat),
    ("", "400", Footing.flat),
    ("10", "1000", Footing.checked),
    ("10", "400", Footing.unchecked(:basis(400))),
    ("10", "", Footing.unchecked(:sum(25, :understood(10)))),
  )
  (discount, syntax) = (TestAdjustment { percent, basis, amount: "25" }, each(Syntax.all))
  var on_line = one_line_invoice()
  on_line.lines[0].adjustments = [discount]
  expect footings(on_line.xml(syntax)) == [footing]

  var on_whole = one_line_invoice()
  on_whole.adjustments = [TestAdjustment { ..discount, category: Category {} }]
  expect footings(on_whole.xml(syntax)) == [footing]
}

test "in the page's own format, percentages and quoted freight are checked" {
  expect footings(Sample.clean.xml) == [:checked, :checked, :checked]
}
