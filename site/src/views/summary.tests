import test_tabs { BrowserTab, css, open_tab }
import ../reading/syntax { Syntax }
import ../samples { Sample }
import ../testing/own_invoices {
  gross_from_bases_xml, group_missing_xml, long_invoice_xml, net_from_lines_xml, vat_from_lines_xml,
}
import ../testing/own_xml { group_xml, invoice_xml, line_xml, totals_xml }
import ../testing/page_steps { carriers, drop, findings, inspect, letters, open_sample, open_xml }
import ../testing/real_invoice {
  charged_per_piece, line_with, real_xml, restated, without_last_line,
}
import ../testing/standard_invoices { per_piece_invoice, simple_invoice }
import ../testing/standard_xml { Category, TestAdjustment }

with test_tabs

test "each mistake is listed with its effect on the amount due" {
  tab = open_sample(:two_mistakes)
  expect tab.texts(css(".summary h2")) == ["2 separate mistakes, carried into 7 more figures"]
  expect tab.texts(css(".summary .where")) == ["Line 1 discount", "Base for 19%"]
  expect tab.texts(css(".effect"))
    == ["It adds 101,99 € to the amount due.", "It takes 35,28 € off the amount due."]
  expect tab.texts(css(".summary dd")) == ["4.700,33 €", "4.633,62 €"]
}

test "two mistakes that cancel out in the sum of the lines each cost their whole amount" {
  lines = line_xml(100, 200, 19) + line_xml(200, 100, 7)
  groups = group_xml(19, 200, 38) + group_xml(7, 100, 7)
  tab = open_xml(invoice_xml(lines + groups + totals_xml(300, 300, 45)))
  expect tab.texts(css(".effect"))
    == ["It adds 119,00 € to the amount due.", "It takes 107,00 € off the amount due."]
}

test "tax that's rounded line by line is two cents out" {
  tab = open_sample(:tax_by_line)
  expect tab.texts(css(".summary h2")) == ["One mistake, carried into 3 more figures"]
  expect tab.texts(css(".summary dd")) == ["311,80 €", "311,78 €"]
}

test "a misprint costs nothing" {
  tab = open_sample(:misprint)
  expect tab.texts(css(".summary h2, .effect"))
    == ["One mistake, carried no further", "It doesn't reach the amount due."]
}

test "an invoice that adds up has no letter" {
  tab = open_sample(:clean)
  expect tab.texts(css(".summary :is(h2, dd)"))
    == ["This invoice adds up", "2.940,16 €", "2.940,16 €"]
  expect not tab.is_visible("Write to the supplier")
}

test "a long list of mistakes starts short" {
  tab = open_xml(long_invoice_xml(9, [0, 2, 4, 6, 8]))
  expect tab.count(css(".summary li")) == 3
  tab.click("Show all 5")
  expect tab.texts(css(".summary .where"))[3..] == ["Line 7 net", "Line 9 net"]
}

test "a mistake has the same number everywhere, and each tab counts its own" {
  tab = open_sample(:two_mistakes)
  for part in [".summary", ".paper", ".canvas"] {
    expect tab.texts(css("{part} .mark[data-standing=mistake]")) == ["1", "2"]
  }

  expect tab.texts(css(".document-bar .mark")) == ["1", "2"]
}

test "a tab is ticked only if its invoice adds up, even when a mistake costs nothing" {
  tab = open_sample(:clean)
  expect tab.attribute(css(".document-bar [aria-selected=true] .mark"), "data-standing") == "right"
  tab.click("Samples")
  tab.click(Sample.misprint.title)
  expect tab.attribute(css(".document-bar [aria-selected=true] .mark"), "data-standing")
    == "mistake"
  expect tab.is_visible("Write to the supplier")
}

test "a base that was added up from the lines themselves is shown that way, and isn't blamed" {
  tab = open_xml(
    invoice_xml(line_xml(100, 110, 19) + group_xml(19, 110, 20.90) + totals_xml(100, 100, 20.90))
  )
  expect tab.texts(css(".summary h2, .summary .where, .effect")) == [
    "One mistake, carried into 5 more figures",
    "Line 1 net",
    "It adds 1,90 € to the amount due.",
  ]
  inspect(tab, "Base for 19%")
  expect tab.texts(css(".working td button")) == ["Line 1 net"]
}

const wrong_line = "Line 1 net: It's 10,00 € too high for the figures that it's worked out from."

test "a net total that adds the printed lines isn't a second mistake" {
  tab = open_xml(net_from_lines_xml())
  expect findings(tab) == [
    "One mistake, carried into 3 more figures",
    "{wrong_line} It adds 10,00 € to the amount due.",
    "248,00 €",
    "238,00 €",
  ]
  expect carriers(tab) == ["Net total", "Gross total", "Amount due"]

  tab.click("Write to the supplier")
  expect tab.has_text(css(".wording"), "1. Position 1, Nettobetrag")
  expect tab.has_text(css(".wording"), "eine Abweichung")
}

test "a VAT that's taken from the printed lines isn't a second mistake" {
  tab = open_xml(vat_from_lines_xml())
  expect findings(tab) == [
    "One mistake, carried into 4 more figures",
    "{wrong_line} It adds 1,90 € to the amount due.",
    "239,90 €",
    "238,00 €",
  ]
  inspect(tab, "VAT at 19%")
  expect not tab.has_text(css("body"), "item by item")
}

test "a gross total that adds the bases and the VAT isn't a second mistake" {
  tab = open_xml(gross_from_bases_xml())
  expect findings(tab) == [
    "One mistake, carried into 4 more figures",
    "Base for 19%: “Freight” seems to have been left out. It takes 59,50 € off the amount due.",
    "238,00 €",
    "297,50 €",
  ]
  expect carriers(tab) == ["VAT at 19%", "Total VAT", "Gross total", "Amount due"]
}

test "a total VAT that includes a missing group's tax, and carries a mistake, isn't a third one" {
  tab = open_xml(group_missing_xml())
  expect findings(tab) == [
    "2 separate mistakes, carried into 8 more figures",
    "{wrong_line} It adds 11,90 € to the amount due.",
    "Base for 7%: The invoice has items at this rate, but no tax group for it. It doesn't reach the amount due.",
    "237,90 €",
    "226,00 €",
  ]
  expect carriers(tab).has("Total VAT")

  inspect(tab, "Total VAT")
  expect tab.texts(css(".working td button")) == ["Line 2 net", "+ VAT at 19%"]
  expect tab.texts(css(".working td:nth-child(2) span"))
    == ["100,00", "7,00", "7,00", "7,00", "20,90", "27,90"]
}

test "a net total that's a cent off the printed lines is a mistake of its own" {
  tab = open_xml(net_from_lines_xml().replace("210.00", "210.01").replace("248.00", "248.01"))
  expect findings(tab) == [
    "2 separate mistakes, carried into 2 more figures",
    "{wrong_line} It doesn't reach the amount due.",
    "Net total: It's 10,01 € too high for the figures that it's worked out from. It adds 10,01 € to the amount due.",
    "248,01 €",
    "238,00 €",
  ]
}

test "a sum that passes over two misprints and carries a mistake is a mistake too" {
  lines = line_xml(100, 110, 19) + line_xml(100, 102, 19) + line_xml(100, 103, 19)
  tab = open_xml(invoice_xml(lines + group_xml(19, 310, 58.90) + totals_xml(310, 310, 58.90)))
  tab.click("Show all 4")
  expect tab.texts(css(".summary .where"))
    == ["Line 1 net", "Line 2 net", "Line 3 net", "Sum of lines"]
}

test "the summary names the first flat sums' bases that are taken as stated, and counts them all" {
  var invoice = simple_invoice()
  for basis in ["125", "1", "2", "3", "4"] {
    invoice.adjustments.push(TestAdjustment {
      reason: "R{basis}",
      basis,
      amount: "0",
      category: Category {},
    })
  }

  tab = open_xml(invoice.xml(each(Syntax.all)))
  expect tab.texts(css(".summary :is(h2, .basis)"))
    == ["This invoice adds up", "Basis of R1", "Basis of R2", "Basis of R3"]
  expect tab.has_text(css(".summary"), "In all, 4 bases are taken as stated.")
  expect tab.texts(css(".totals small [data-standing=given] .stated"))
    == ["1,00", "2,00", "3,00", "4,00"]
}

test "a rate has a decimal comma, except in the English letter" {
  tab = open_xml(
    invoice_xml(line_xml(100, 100, 5.5) + group_xml(5.5, 100, 6.50) + totals_xml(100, 100, 6.50))
  )
  expect tab.texts(css(".summary :is(li p, dd)")) == [
    "VAT at 5,5%: The stated figure matches 6,5% instead of 5,5%. It adds 1,00 € to the amount due.",
    "106,50 €",
    "105,50 €",
  ]
  expect tab.texts(css(".totals .aside dt")) == ["Base for 5,5%", "VAT at 5,5%"]
  expect tab.texts(css(".box .name")).filter(name => name.has('%'))
    == ["Base for 5,5%", "VAT at 5,5%"]

  tab.click("Write to the supplier")
  tab.click("English")
  expect tab.has_text(css(".wording"), "1. VAT at 5.5%")
  expect tab.has_text(css(".wording"), "matches 6.5% instead of 5.5%.")
}

fn comparison(tab: BrowserTab, name: Str) -> Text {
  inspect(tab, name)
  tab.texts(css(".comparison"))[0]
}

test "a price per hundred that's charged per piece is one mistake, in the line's first basis" {
  tab = open_xml(charged_per_piece(each(Syntax.all)))
  expect findings(tab) == [
    "One mistake, carried into 14 more figures",
    "Line 10 amount (first basis): The price is quoted per 100, but seems to have been charged per unit. It adds 46.867,88 € to the amount due.",
    "47.407,88 €",
    "540,00 €",
  ]
  expect comparison(tab, "Line 10 amount (first basis)") == "Stated 46.500,00 €, should be 465,00 €"

  tab.click("Write to the supplier")
  expect tab.has_text(css(".wording"), "1. Position 10, Grundbetrag für Mengenrabatt (Schraube M8)")
  expect not tab.has_text(css(".wording"), "Position 1,")
  tab.click("English")
  expect tab.has_text(css(".wording"), "1. Line 10 amount")
    and not tab.has_text(css(".wording"), "Line 1 ")
}

test "a sum of the charges that leaves one out is one mistake, even if the tax base uses it" {
  xml = restated(
    real_xml(each(Syntax.all)),
    "48.50>40.00 628.82>620.32 740.02>731.52 540.00>531.50",
  )
  tab = open_xml(xml)
  slip = "Sum of charges: “Verpackung” seems to have been left out."
  expect findings(tab) == [
    "One mistake, carried into 3 more figures",
    "{slip} It takes 8,50 € off the amount due.",
    "531,50 €",
    "540,00 €",
  ]

  one_rate = without_last_line(xml).replace(line_with(xml, ">4.83<"), "")
  changes = "596.13>527.13 559.82>551.32 620.32>551.32 106.37>104.75 111.20>104.75 731.52>656.07 531.50>456.05"
  drop(tab, "b.xml", restated(one_rate, changes))
  expect findings(tab) == [
    "One mistake, carried into 6 more figures",
    "{slip} It takes 10,12 € off the amount due.",
    "456,05 €",
    "466,17 €",
  ]
  expect carriers(tab).has("Base for 19%")
}

test "a wrong line is carried through two discounts, the second of which rests on the first" {
  xml = restated(real_xml(each(Syntax.all)), "105.00>115.00 596.13>606.13 15.81>26.53")
  first = line_with(xml, "Treuerabatt")
  second = restated(first, "Treuerabatt>Jahresbonus 3>2 26.53>10.42 527.13>521.02")
  both = xml.replace(first, restated(first, "26.53>16.11 527.13>537.13") + second)
  tab = open_xml(
    restated(
      both,
      "559.82>559.10 106.37>106.23 628.82>628.10 111.20>111.06 740.02>739.16 540.00>539.14",
    )
  )
  expect tab.texts(css(".summary :is(h2, .where, .effect, .unchecked, .flat-basis, dd)")) == [
    "One mistake, carried into 12 more figures",
    "Line 20 net",
    "It adds 11,32 € to the amount due.",
    "539,14 €",
    "527,82 €",
  ]
  for name in ["Basis of Treuerabatt", "Treuerabatt", "Basis of Jahresbonus", "Jahresbonus"] {
    expect tab.count(css(".paper [data-standing=carried] [aria-label^='{name}:']")) == 1
  }

  expect comparison(tab, "Jahresbonus") == "Stated 10,42 €, should be 10,23 €"
  expect comparison(tab, "Basis of Jahresbonus") == "Stated 521,02 €, should be 511,32 €"
}

test "a line's amount is worked out, unless its first basis leads to its net" {
  syntax = each(Syntax.all)
  var charged = per_piece_invoice()
  charged.lines[0].adjustments = [
    TestAdjustment { is_charge: true, percent: "5", basis: "40.00", amount: "2.00" },
  ]
  tab = open_xml(restated(charged.xml(syntax), "12490.00>127.00"))
  expect tab.texts(css(".summary :is(h2, .which, .basis, dd)"))
    == ["This invoice adds up", "Line 10 charge", "127,00 €", "127,00 €"]
  expect tab.texts(css(".remark")) == ["Tax exemption: Reverse charge"]
  expect tab.texts(css(".adjustments > div")) == ["Amount 125,00", "Charge 5% of 40,00 + 2,00"]
  expect comparison(tab, "Line 10 amount") == "Worked out as 125,00 €"

  drop(tab, "b.xml", per_piece_invoice().xml(syntax))
  expect tab.texts(css(".summary li p")) == [
    "Line 10 net: The price is quoted per 100, but seems to have been charged per unit. It adds 12.375,00 € to the amount due.",
  ]
  expect comparison(tab, "Line 10 net") == "Stated 12.490,00 €, should be 115,00 €"
}

test "a cause names a rate in the notation of the page, or of each letter" {
  lines = line_xml(100, 100, 19) + line_xml(200, 200, 5.5)
  groups = group_xml(19, 100, 19) + group_xml(5.5, 200, 11)
  tab = open_xml(invoice_xml(lines + groups + totals_xml(300, 300, 19)))
  expect findings(tab) == [
    "One mistake, carried into 2 more figures",
    "Total VAT: “VAT at 5,5%” seems to have been left out. It takes 11,00 € off the amount due.",
    "319,00 €",
    "330,00 €",
  ]
  (german, english) = letters(tab)
  expect german.contains("„Umsatzsteuer 5,5%“ wurde offenbar nicht berücksichtigt.")
  expect english.contains("“VAT at 5.5%” seems to have been left out.")
}
