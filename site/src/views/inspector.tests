import test_tabs { css, open_tab }
import ../reading/syntax { Syntax }
import ../rules/money { Money }
import ../samples { Sample }
import ../testing/own_invoices { net_from_lines_xml }
import ../testing/own_xml { group_xml, invoice_xml, line_xml, rebate_xml, totals_xml }
import ../testing/page_steps { drop, inspect, open_sample, open_xml }
import ../testing/real_invoice { restated, with_foreign_tax }

with test_tabs

test "every amount on the invoice leads to the element that states it" {
  tab = open_sample(:clean)
  lines = Sample.clean.xml.lines()
  for (name, element) in [
    ("Line 1 amount", "<Amount>3852.00<"),
    ("Line 1 discount", ">577.80</Discount>"),
    ("Line 1 net", "<Net>3274.20<"),
    ("Line 2 net", "<Net>350.46<"),
    ("Line 3 net", "<Net>114.00<"),
    ("Sum of lines", "<Lines>"),
    ("Framework discount", "<Amount>72.49<"),
    ("Freight", "<Amount>76.55<"),
    ("Net total", "<Net>3742.72<"),
    ("Base for 19%", "<Base>3628.72<"),
    ("VAT at 19%", "<Tax>689.46<"),
    ("Base for 7%", "<Base>114.00<"),
    ("VAT at 7%", "<Tax>7.98<"),
    ("Total VAT", "<Tax>697.44<"),
    ("Gross total", "<Gross>"),
    ("Already paid", "<Prepaid>"),
    ("Amount due", "<Due>"),
  ] {
    inspect(tab, name)
    at = lines.find_where(line => line.contains(element)) else panic("the sample has it")
    expect tab.texts(css(".place"))[0].starts_with("XML line {at + 1} ")
    expect tab.has_text(css(".source [class*=marked]"), element)
  }
}

test "a quantity and a price lead to their own elements" {
  tab = open_tab("/")
  tab.click("3,85 €")
  expect tab.texts(css("#inspector h2, .place"))
    == ["Line 2 amount", "XML line 33 /Invoice/Line/Price"]
  tab.click("186")
  expect tab.texts(css("#inspector h2, .place"))
    == ["Freight", "XML line 55 /Invoice/Charge/Quantity"]
}

test "the amount due can be followed back, step by step, to the first wrong figure" {
  tab = open_tab("/")
  inspect(tab, "Amount due")
  for input in [
    "Gross total", "+ Total VAT", "VAT at 19%", "Base for 19%", "+ Line 2 net", "Line 2 amount",
  ] {
    expect tab.has_text(css(".standing"), "Carried forward")
    tab.click(css(".working button", text: input))
  }

  expect tab.has_text(css(".standing"), "Mistake starts here")
  expect tab.texts(css(".comparison")) == ["Stated 1.732,50 €, should be 17,33 €"]
  expect tab.texts(css(".working td:last-child span")) == ["450", "3,85", "100", "17,325", "17,33"]
}

test "a total shows both workings, and each mistake's share of its difference" {
  tab = open_sample(:two_mistakes)
  inspect(tab, "Gross total")
  expect tab.texts(css(".working td:nth-child(2) span")) == ["3.979,51", "720,82", "4.700,33"]
  expect tab.texts(css(".working td:nth-child(3) span")) == ["3.893,80", "739,82", "4.633,62"]
  expect tab.texts(css(".contributions button"))
    == ["+101,99 from Line 1 discount", "−35,28 from Base for 19%"]
  tab.click("−35,28 from Base for 19%")
  expect tab.texts(css("#inspector h2")) == ["Base for 19%"]
}

test "a total that skips a subtotal is followed back past it" {
  tab = open_xml(net_from_lines_xml())
  inspect(tab, "Net total")
  expect tab.texts(css(".working td button")) == ["Line 1 net", "+ Line 2 net"]
  expect tab.texts(css(".working td:nth-child(2) span")) == ["110,00", "100,00", "210,00", "210,00"]
  expect tab.texts(css(".contributions button")) == ["+10,00 from Line 1 net"]
}

test "a working shows a figure twice if it goes in twice" {
  // The rebate is mistyped, and the base takes off 10% of the sum of the lines.
  items = line_xml(100, 200, 19) + rebate_xml(10, 2)
  tab = open_xml(invoice_xml(items + group_xml(19, 180, 34.20) + totals_xml(200, 180, 34.20)))
  inspect(tab, "Base for 19%")
  expect tab.texts(css(".working td button")) == ["Sum of lines", "+ Sum of lines"]
  expect tab.texts(css(".working td:nth-child(2) span"))
    == ["200,00", "20,00", "20,00", "−20,00", "200,00", "180,00"]
}

test "a total that's right lists the mistakes that cancel out in it" {
  lines = line_xml(100, 200, 19) + line_xml(200, 100, 19)
  tab = open_xml(invoice_xml(lines + group_xml(19, 300, 57) + totals_xml(300, 300, 57)))
  inspect(tab, "Sum of lines")
  expect tab.texts(css(".comparison, .contributions button"))
    == ["Stated 300,00 €", "+100,00 from Line 1 net", "−100,00 from Line 2 net"]
}

test "an invoice that's all on one line shows just the element" {
  tab = open_xml(Sample.clean.xml.replace("\n", ""))
  inspect(tab, "Amount due")
  expect tab.has_text(css(".source"), "<Due>2940.16</Due>")
  expect not tab.has_text(css(".source"), "<Prepaid>")
}

test "an element with a long path and long neighbors shows without scrolling" {
  set_time_limit(120s)
  tab = open_sample(each(Sample.xrechnung, :zugferd))
  tab.resize(1366, 768)
  for name in ["Amount due", "Line 10 basis of Aktionsrabatt", "Line 10 net", "VAT at 7%"] {
    inspect(tab, name)
    (marked, pane) =
      (tab.bounding_box(css(".source [class*=marked]")), tab.bounding_box(css(".source")))
    expect (name, marked.y + marked.height <= pane.y + pane.height) == (name, true)
  }
}

test "Escape closes the inspector and gives the focus back, and another invoice closes it too" {
  tab = open_tab("/")
  tab.click("186")
  tab.press("escape")
  expect tab.count(css("#inspector")) == 0 and tab.is_focused("186")
  inspect(tab, "Line 4 net")
  drop(tab, "a.xml", Sample.tax_by_line.xml)
  expect tab.count(css("#inspector")) == 0
}

test "the working doesn't cut a long amount short" {
  tab = open_xml(Sample.clean.xml.replace("<Gross>4440.16", "<Gross>123456789124.46"))
  inspect(tab, "Amount due")
  expect tab.texts(css(".working td:nth-child(2) span"))[0] == "123.456.789.124,46"
  expect not tab.overflows_horizontally(css(".working, .working td"))
}

// One line, whose numbers are all as long as the format allows, and whose totals are all wrong.
fn longest_numbers_xml() -> Text {
  amount: Money = -888_888_888_888.88
  quote = "<Quantity>-999999999.999999</Quantity><Price per='999997'>999999.999999</Price>"
  discount = "<Amount>{amount}</Amount><Discount percent='12.345678'>{amount}</Discount>"
  line = "<Line><Description>Part</Description>{quote}<TaxRate>19.123456</TaxRate>{discount}<Net>{amount}</Net></Line>"
  invoice_xml(line + group_xml(19.123456, amount, amount) + totals_xml(amount, amount, 0))
}

test "no number is cut short, however long it is and whichever the screen" {
  set_time_limit(3m)
  tab = open_tab("/")
  tab.resize(each(390, 800, 900, 1366), 800)
  odd_percent = Sample.clean.xml.replace(`percent="15"`, `percent="14.999999"`)
  for xml in [odd_percent, longest_numbers_xml()] {
    drop(tab, "a.xml", xml)
    expect not tab.overflows_horizontally(
      css("html, .lines, .lines td, .totals, .summary, .box .value")
    )
    for name in ["Line 1 amount", "Line 1 discount", "Amount due"] {
      inspect(tab, name)
      for part in ["#inspector", ".finding", ".working", ".working td"] {
        expect (name, part, tab.overflows_horizontally(css(part))) == (name, part, false)
      }

      tab.press("escape")
    }
  }
}

test "nor is one on an XRechnung's lines, discounts or totals" {
  set_time_limit(3m)
  tab = open_tab("/")
  tab.resize(each(390, 800, 1366), 800)
  long = "-88888888888.88"
  changes = "465.00>{long} 46.50>{long} 418.50>{long} 527.13>{long} 104.53>{long} 20.0000>999999999.999999 2>12.345678"
  drop(tab, "a.xml", restated(with_foreign_tax(Syntax.ubl), changes))
  expect tab.count(css(".adjustments")) == 1
  for part in [
    "html", ".lines", ".lines td", ".adjustments", ".totals", ".totals dt", ".summary",
    ".box .value",
  ] {
    expect (part, tab.overflows_horizontally(css(part))) == (part, false)
  }
}
