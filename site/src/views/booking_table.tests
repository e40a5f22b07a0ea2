import test_tabs { BrowserTab, css, open_tab, wait }
import ../reading/syntax { Syntax }
import ../rules/money { Euros, Fine, Money, Percent }
import ../testing/own_invoices { long_invoice_xml }
import ../testing/own_xml { freight_xml, group_xml, invoice_xml, line_xml, rebate_xml, totals_xml }
import ../testing/page_steps { drop, edit_copy, editor, inspect, open_xml }
import ../testing/real_invoice { charged_per_piece, real_xml, restated }
import ../testing/standard_invoices { per_piece_invoice }
import ../testing/standard_xml { TestAdjustment, TestGroup, TestInvoice, TestLine }

with test_tabs

const caution = "This invoice has a mistake, and the amounts in this table are recomputed."

// Any sentence above the table, and then each row that's drawn.
fn shown(tab: BrowserTab) -> List<Text> { tab.texts(css(".booking :is(p, .item, .sums)")) }

test "a real invoice has a row for each line, discount and charge, whatever it asks for" {
  syntax = each(Syntax.all)
  rows: List<Text> = [
    "Line 10, Schraube M8 19% 422,13 80,20 502,33",
    "Line 20, Rundstahl 19% 105,00 19,95 124,95",
    "Line 30, Tabellenbuch 7% 69,00 4,83 73,83",
    "Treuerabatt 19% −15,81 −3,00 −18,81",
    "Fracht 19% 40,00 7,60 47,60",
    "Verpackung 19% 8,50 1,62 10,12",
    "Sums 628,82 111,20 740,02",
  ]
  tab = open_xml(real_xml(syntax))
  tab.click("Booking")
  expect tab.texts(css(".booking th")) == ["Item", "Rate", "Net €", "VAT €", "Gross €"]
  expect shown(tab) == rows
  drop(tab, "a.xml", charged_per_piece(syntax))
  tab.click("Booking")
  expect shown(tab) == [caution] + rows
}

// The totals carry whatever VAT is stated at 19%.
fn invoice_with_return(vat: Money) -> Text {
  rivets = "<Line><Description>Rivets</Description><Quantity>500</Quantity><Price per='100'>25.00</Price><TaxRate>19</TaxRate><Amount>125.00</Amount><Discount percent='10'>12.50</Discount><Net>112.50</Net></Line>"
  returned = line_xml(15, -30, 7).replace(">1<", ">-2<")
  groups = group_xml(19, 132.50, vat) + group_xml(7, -30, -2.10)
  totals = "<Totals><Lines>82.50</Lines><Net>102.50</Net><Tax>{vat - 2.10}</Tax><Gross>{vat + 100.40}</Gross><Prepaid>50.00</Prepaid><Due>{vat + 50.40}</Due></Totals>"
  invoice_xml(rivets + returned + freight_xml(20).replace("Freight", "Fracht") + groups + totals)
}

test "the page's own format is booked too, with a return and without the prepayment" {
  rows: List<Text> = [
    "Line 1, Rivets 19% 112,50 21,38 133,88",
    "Line 2, Part 7% −30,00 −2,10 −32,10",
    "Fracht 19% 20,00 3,80 23,80",
    "Sums 102,50 23,08 125,58",
  ]
  tab = open_xml(invoice_with_return(25.18))
  tab.click("Booking")
  expect shown(tab) == rows
  drop(tab, "a.xml", invoice_with_return(21.20))
  tab.click("Booking")
  expect shown(tab) == [caution] + rows
}

test "a line whose VAT the buyer owes has none" {
  var invoice = per_piece_invoice()
  invoice.lines[0].adjustments = [TestAdjustment { is_charge: true, amount: "2.00" }]
  tab = open_xml(restated(invoice.xml(each(Syntax.all)), "12490.00>127.00"))
  tab.click("Booking")
  expect shown(tab) == ["Line 10, Part 0% 127,00 0,00 127,00", "Sums 127,00 0,00 127,00"]
}

test "the rows share out the VAT on their combined base, and one that's a cent off says so" {
  down = line_xml(0.50, 0.50, 19).repeat(3) + group_xml(19, 1.50, 0.29)
  up = line_xml(1.05, 1.05, 7) + line_xml(1.06, 1.06, 7) + group_xml(7, 2.11, 0.15)
  tab = open_xml(invoice_xml(down + up + totals_xml(3.61, 3.61, 0.44)))
  tab.click("Booking")
  expect shown(tab) == [
    "Line 1, Part 19% 0,50 0,10 0,60",
    "Line 2, Part 19% 0,50 0,10 0,60",
    "Line 3, Part VAT rounded down, to match the total at 19% 19% 0,50 0,09 0,59",
    "Line 4, Part 7% 1,05 0,07 1,12",
    "Line 5, Part VAT rounded up, to match the total at 7% 7% 1,06 0,08 1,14",
    "Sums 3,61 0,44 4,05",
  ]
}

test "discounts and charges keep the order and the names that they have on the invoice" {
  extras = freight_xml(10) + rebate_xml(5, 5) + freight_xml(20)
  tab = open_xml(invoice_xml(line_xml(100, 100, 19) + extras + totals_xml(100, 125, 23.75)))
  tab.click("Booking")
  expect tab.texts(css(".booking .name"))
    == ["Line 1, Part", "Freight (1)", "Rebate", "Freight (2)", "Sums"]
}

test "a copy is booked as it's been edited, and only while it can be read" {
  tab = open_tab("/")
  edit_copy(tab)
  tab.click("Booking")
  expect shown(tab).last() == "Sums 745,04 130,40 875,44"
  tab.click("XML")
  tab.type(editor, "")
  expect tab.is_disabled("Booking")
  tab.paste(editor, long_invoice_xml(1, []))
  tab.click("Booking")
  expect shown(tab) == ["Line 1, Part 19% 10,00 1,90 11,90", "Sums 10,00 1,90 11,90"]
}

fn thousand_lines() -> TestInvoice {
  TestInvoice {
    lines: List.filled_by(1000, at => TestLine { number: "{at + 1}", price: "105", net: "105" }),
    groups: [TestGroup { base: "105000", tax: "19950" }],
    total_lines: "105000",
    net: "105000",
    tax: "19950",
    gross: "124950",
    due: "124950",
  }
}

test "an invoice at the limits on size, rates, discounts and charges is booked" {
  set_time_limit(120s)
  lines = List.filled_by(15_000, at => line_xml(0.50, 0.50, Percent(Fine(at % 20))))
  groups = List.filled_by(19, at => group_xml(Percent(Fine(at)), 375, Money(Euros.units(375 * at))))
  rest = freight_xml(1).repeat(100) + group_xml(19, 475, 90.25) + totals_xml(7500, 7600, 731.50)
  xml = invoice_xml(lines.join("") + groups.join("") + rest)
  expect 1_800_000 < xml.size <= 2_000_000
  tab = open_xml(xml)
  tab.click("Booking")
  expect shown(tab).first() == "Line 1, Part 0% 0,50 0,00 0,50"
  expect shown(tab).last() == "Sums 7.600,00 731,50 8.331,50"
}

fn expect_nothing_cut_short(tab: BrowserTab) {
  expect not tab.overflows_horizontally(css("html"))
  for (row, first_number) in [(".item:not(.item + .item)", 2), (".sums", 3)] {
    for column in first_number..=5 {
      expect not tab.overflows_horizontally(css(".booking {row} td:nth-child({column})"))
    }
  }
}

test "each of 1,000 rows can be scrolled to, and the sums stay in view" {
  set_time_limit(3m)
  (syntax, (width, height)) = (each(Syntax.all), each((1366, 768), (390, 800)))
  tab = open_xml(thousand_lines().xml(syntax))
  tab.click("Booking")
  tab.resize(width, height)
  expect_nothing_cut_short(tab)

  (rows, sums) = (css(".booking .item"), css(".booking .sums"))
  var seen = Set<Text>()
  for _ in 0..200 {
    foot = tab.bounding_box(sums)
    expect foot.y >= 0.0 and foot.y + foot.height <= F64(height + 1)
    texts = tab.texts(rows)
    for at, box in tab.bounding_boxes(rows) {
      if box.y >= 0.0 and box.y + box.height <= foot.y + 1.0 { seen.add(texts[at]) }
    }

    if seen.size == 1000 { break }
    tab.scroll_by(sums, 0.0, 550.0)
    wait(100ms)
  }

  expect seen.all(row => row.ends_with(", Part 19% 105,00 19,95 124,95")) and seen.size == 1000
  expect tab.texts(sums) == ["Sums 105.000,00 19.950,00 124.950,00"]
}

test "the longest numbers and names fit any window" {
  line = line_xml(999_999_999, 0, 99.999999).replace("Part", "W".repeat(90))
  lines = [-998, 999, -500].map(quantity => line.replace(">1<", ">{quantity}<"))
  tab = open_xml(invoice_xml(lines.join("") + totals_xml(0, 0, 0)))
  tab.click("Booking")
  expect shown(tab)[1].ends_with("−997.999.999.002,00 −997.999.989.022,00 −1.995.999.988.024,00")
  for width in [360, 800, 900, 1240, 1366, 1920] {
    tab.resize(width, 768)
    expect_nothing_cut_short(tab)
    expect not tab.overflows_horizontally(css(".booking"))
  }
}

test "the sums stand clear of the inspector" {
  tab = open_xml(long_invoice_xml(50, []), window: (1366, 768))
  inspect(tab, "Line 1 net")
  tab.click("Booking")
  sums = tab.bounding_box(css(".booking .sums"))
  expect sums.y + sums.height <= tab.bounding_box(css("#inspector")).y + 1.0
}
