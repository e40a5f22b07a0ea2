import ../reading/reader { read_invoice }
import ../reading/syntax { Syntax }
import ../samples { Sample }
import ../testing/own_xml { freight_xml, group_xml, invoice_xml, line_xml, rebate_xml, totals_xml }
import ../testing/reports { blamed, report_of }
import ../testing/standard_invoices { simple_invoice }
import ../testing/standard_xml { Category, TestAdjustment, TestGroup, TestInvoice, TestLine }
import ./audit { Audit, Verdict }
import ./money { Money }

fn mistakes_in(parts: [Text]) -> List<Role> { blamed(report_of(invoice_xml(parts.join("")))) }

test "every figure of the sample is recomputed" {
  audit = Audit(figures_of(read_invoice(Sample.per_hundred.xml)))
  lines = "441.60 22.08 419.52 17.33 1.73 15.60 170.88 93.00 699.00"
  rest = "46.04 652.04 123.89 93.00 6.51 745.04 130.40 875.44 875.44"
  expect audit.entries.map(entry => "{entry.correct}").join(" ") == "{lines} {rest}"
  expect audit.mistakes() == [3]
}

test "a slip in the sum of the lines isn't reported again in the tax base" {
  parts = [
    line_xml(100, 100, 19), freight_xml(10), group_xml(19, 200, 38), totals_xml(190, 200, 38),
  ]
  expect mistakes_in(parts) == [:total(:lines)]
}

test "a net total that correctly adds a wrong tax base isn't a second mistake" {
  lines = line_xml(100, 100, 19) + line_xml(100, 100, 7)
  groups = group_xml(19, 100, 19) + group_xml(7, 100, 7)
  expect mistakes_in([lines, freight_xml(10), groups, totals_xml(200, 200, 26)]) == [:tax_base(19)]
}

test "a missing tax group is one mistake" {
  lines = line_xml(100, 100, 19) + line_xml(100, 100, 7)
  expect mistakes_in([lines, group_xml(19, 100, 19), totals_xml(200, 200, 19)]) == [:tax_base(7)]
}

test "a tax group with nothing in it is one mistake" {
  groups = group_xml(19, 100, 19) + group_xml(7, 100, 7)
  expect mistakes_in([line_xml(100, 100, 19), groups, totals_xml(100, 100, 26)]) == [:tax_base(7)]
}

test "a net total that adds a wrong base, and passes over a misprint in another, isn't blamed" {
  lines = line_xml(100, 100, 19) + line_xml(100, 100, 7)
  groups = group_xml(19, 100, 19) + group_xml(7, 1000, 7)
  expect mistakes_in([lines, freight_xml(10), groups, totals_xml(200, 200, 26)])
    == [:tax_base(19), :tax_base(7)]
}

test "a gross total isn't blamed when a net total that was added up from the bases is mistyped" {
  totals = totals_xml(100, 100, 19).replace("<Net>100", "<Net>1000")
  expect mistakes_in([line_xml(100, 100, 19), freight_xml(10), group_xml(19, 100, 19), totals])
    == [:tax_base(19), :total(:net)]
}

test "a mistyped net total is shown by the way that the gross total went on with" {
  items = line_xml(100, 100, 19) + freight_xml(10) + group_xml(19, 100, 19)
  for (gross, meant) in [(Money(119), Money(100)), (Money(129), Money(110))] {
    audit =
      Audit(figures_of(read_invoice(invoice_xml(items + totals_xml(100, 1000, 19, gross: gross)))))
    expect audit.entries.first_where(entry => entry.figure.role == :total(:net))?.from_stated
      == meant
  }
}

test "a base that correctly adds a wrong line isn't blamed, though the sum of the lines is right" {
  parts = [line_xml(100, 110, 19), group_xml(19, 110, 20.90), totals_xml(100, 100, 20.90)]
  expect mistakes_in(parts) == [:line_net(0)]
}

test "a percentage of a wrong line isn't blamed, though the sum of the lines is right" {
  rebate = rebate_xml(10, 11)
  parts = [line_xml(100, 110, 19), rebate, group_xml(19, 89, 16.91), totals_xml(100, 89, 16.91)]
  expect mistakes_in(parts) == [:line_net(0)]
}

test "a total VAT that includes a missing group's tax isn't blamed, even if it carries a mistake" {
  reduced = line_xml(100, 100, 7)
  right = [line_xml(100, 100, 19), reduced, group_xml(19, 100, 19), totals_xml(200, 200, 26)]
  expect mistakes_in(right) == [:tax_base(7)]

  wrong = [line_xml(100, 200, 19), reduced, group_xml(19, 200, 38), totals_xml(300, 300, 45)]
  expect mistakes_in(wrong) == [:line_net(0), :tax_base(7)]

  off = [line_xml(100, 200, 19), reduced, group_xml(19, 200, 38), totals_xml(300, 300, 45.01)]
  expect mistakes_in(off) == [:line_net(0), :tax_base(7), :total(:tax)]
}

test "a group that states zeros isn't missing, so its tax is replaced only one step back" {
  lines = line_xml(100, 200, 19) + line_xml(100, 100, 7)
  groups = group_xml(19, 200, 38) + group_xml(7, 0, 0)
  expect mistakes_in([lines, groups, totals_xml(300, 300, 45)])
    == [:line_net(0), :tax_base(7), :total(:tax)]
}

fn standard_mistakes(invoice: TestInvoice) -> List<Role> {
  blamed(report_of(invoice.xml(each(Syntax.all))))
}

test "a total that may be left out isn't blamed for that, and is checked if it's there" {
  invoice = TestInvoice {
    ..simple_invoice(),
    discounts: each("", "0"),
    charges: each("", "15"),
    tax: each("", "26.60"),
  }

  expect standard_mistakes(invoice).is_empty()
  expect standard_mistakes(TestInvoice { ..invoice, discounts: "1" }) == [:total(:discounts)]
  expect standard_mistakes(TestInvoice { ..invoice, gross: "140", due: "140" }) == [:total(:gross)]
}

test "a rounding amount is added to the amount due" {
  invoice = TestInvoice { ..simple_invoice(), prepaid: "100", rounding: "0.40" }
  expect standard_mistakes(TestInvoice { ..invoice, due: "67" }).is_empty()
  expect standard_mistakes(TestInvoice { ..invoice, due: "66.20" }) == [:total(:due)]
}

// A line of 125.00, a charge of 15.00 and a discount of 40.00, all at 0%, whose sums are all wrong.
fn with_wrong_sums(base: Int) -> TestInvoice {
  zero = Category { code: "Z", rate: "0" }
  var invoice = TestInvoice {
    ..simple_invoice(),
    total_lines: "126",
    discounts: "44",
    charges: "35",
  }

  invoice.lines[0].category = zero
  invoice.adjustments[0].category = zero
  invoice.adjustments.push(TestAdjustment { amount: "40", category: zero })
  invoice.groups = [TestGroup { category: zero, base: "{base}", tax: "0" }]
  TestInvoice { ..invoice, net: "117", tax: "0", gross: "117", due: "117" }
}

test "with one rate, a base may use any of the three sums, or none" {
  base = each(125, 126) - each(40, 44) + each(15, 35)
  expect standard_mistakes(with_wrong_sums(base))
    == [:total(:lines), :total(:discounts), :total(:charges)]
}

test "a base can't use the sum of the charges if one of them has another rate" {
  var invoice = with_wrong_sums(117)
  invoice.adjustments.push(TestAdjustment { is_charge: true, amount: "0", category: Category {} })
  expect standard_mistakes(invoice).has(:tax_base(0))
}

// The line says 135.00 for 125.00, and the sum of the lines 130.00. After the freight of 15.00 come
// 5.00 at another rate, and a discount on this basis.
fn discount_on(basis: Str, percent: Str = "10") -> (Text, Text, Verdict) {
  var invoice = TestInvoice { ..simple_invoice(), total_lines: "130" }
  invoice.lines[0].net = "135"
  invoice.adjustments += [
    TestAdjustment { is_charge: true, amount: "5", category: Category { rate: "7" } },
    TestAdjustment { percent, basis, amount: "1", category: Category {} },
  ]
  report = report_of(invoice.xml(each(Syntax.all)))
  figure = report.entry(:basis(2))
  ("{figure.correct}", "{report.entry(:adjustment(2)).correct}", figure.verdict)
}

test "a basis follows from the lines at its rate by either way, with or without what came before" {
  expect discount_on(each("135", "130")) == ("125.00", "12.50", :carried)
  expect discount_on(each("150", "145")) == ("140.00", "14.00", :carried)
}

test "any other basis is taken as stated" {
  basis = each("155.00", "125.00", "135.01")
  expect discount_on(basis) == (basis, "{basis[..2]}.{basis[2..3]}0", :right)
}

test "a basis without a percentage is checked, but its discount is a flat sum" {
  expect discount_on("135", percent: "") == ("125.00", "1.00", :carried)
}

test "a percentage without a basis is a flat sum" {
  var invoice = simple_invoice()
  invoice.adjustments[0].percent = "3"
  expect standard_mistakes(invoice).is_empty()
}

// The figures of a line that's worth 125.00, each with its verdict and its correct amount.
fn line_figures(adjustments: List<TestAdjustment>, net: Str) -> Text {
  var invoice = simple_invoice()
  invoice.lines[0] = TestLine { ..invoice.lines[0], adjustments, net }
  report = report_of(invoice.xml(each(Syntax.all)))
  end = report.position(:total(:lines)) else never
  report.audit.entries[..end].map(it => "{it.correct} {it.verdict.name}").join(", ")
}

fn off(percent: Str, basis: Str, amount: Str) -> TestAdjustment {
  TestAdjustment { percent, basis, amount }
}

test "a first basis that leads to the line's net is the line's amount, and can be the mistake" {
  expect line_figures([off("10", "150", "15"), off("20", "135", "27"), off("2", "150", "3")], "105")
    == "125.00 mistake, 12.50 carried, 112.50 carried, 22.50 carried, 125.00 carried, 2.50 carried, 87.50 carried"
  expect line_figures([off("", "", "5"), off("10", "150", "15")], "130")
    == "125.00 mistake, 5.00 right, 12.50 carried, 107.50 carried"
}

test "otherwise a line's amount is worked out, and a basis follows from it or is taken as stated" {
  expect line_figures([off("", "", "5"), off("10", "120", "12")], "108")
    == "125.00 right, 5.00 right, 120.00 right, 12.00 right, 108.00 right"
  expect line_figures([off("10", "150", "15")], "110")
    == "125.00 right, 150.00 right, 15.00 right, 110.00 right"
  expect line_figures([off("10", "125", "15"), off("10", "110", "11")], "90")
    == "125.00 right, 125.00 right, 12.50 mistake, 112.50 carried, 11.25 carried, 101.25 mistake"
}
