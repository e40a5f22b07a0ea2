// What's shown for a file that's refused, and when Close asks.
import test_tabs { BrowserTab, css, open_tab }
import ../reading/syntax { Syntax }
import ../samples { Sample }
import ../testing/page_steps {
  drop, edit_copy, editor, findings, open_sample, open_xml, reason_shown,
}
import ../testing/real_invoice {
  elements_of, parent, real_findings, real_xml, restated, status, with_marks,
}
import ../testing/standard_xml { TestGroup, TestInvoice, TestLine }

with test_tabs

test "a third decimal, a credit note and dollars are refused, each with its reason" {
  xml = real_xml(each(Syntax.all))
  tab = open_xml(restated(xml, "422.13>422.131"))
  expect reason_shown(tab)
    .ends_with("has “422.131”, but needs an amount such as 1234.50, with at most two decimals.")
  drop(tab, "a.xml", restated(xml, "380>381"))
  expect reason_shown(tab) == "This is a credit note. The page checks only invoices."
  drop(tab, "a.xml", restated(xml, "EUR>USD"))
  expect reason_shown(tab).ends_with("has “USD”, but the page checks only invoices in euros.")
}

test "every type of credit note is refused, and a corrected or a partial invoice isn't" {
  xml = real_xml(each(Syntax.all))
  tab = open_tab("/")
  for code in [81, 83, 261, 262, 296, 308, 396, 420, 458, 532] {
    drop(tab, "a.xml", restated(xml, "380>{code}"))
    expect reason_shown(tab) == "This is a credit note. The page checks only invoices."
  }

  for code in [384, 326] {
    drop(tab, "a.xml", restated(xml, "380>{code}"))
    expect findings(tab) == real_findings
  }
}

test "a charge that the page can't place is refused by its name and line" {
  terms = "<ram:SpecifiedTradePaymentTerms>"
  charge = "<ram:SpecifiedLogisticsServiceCharge>\n<ram:AppliedAmount>5.00</ram:AppliedAmount></ram:SpecifiedLogisticsServiceCharge>"
  expect reason_shown(open_xml(real_xml(:cii).replace(terms, charge + terms)))
    == "Line 58: <AppliedAmount> is an amount that the page can't place. Skipping it could blame an honest supplier."
}

const sub_lines = "The page can't check sub-lines, groups or lines that are only for information. Counting them could blame an honest supplier."

test "an assembly with its parts is refused, and gets no letter or booking" {
  invoice = TestInvoice {
    lines: [("1", "300.00"), ("1.1", "100.00"), ("1.2", "200.00")].map(((number, net)) => TestLine {
      number,
      price: net,
      net,
    }),
    groups: [TestGroup { base: "300.00", tax: "57.00" }],
    total_lines: "300.00",
    net: "300.00",
    tax: "57.00",
    gross: "357.00",
    due: "357.00",
  }

  var xml = with_marks(invoice.xml(:cii), "1", status("GROUP"))
  for part in ["1.1", "1.2"] { xml = with_marks(xml, part, parent("1") + status("DETAIL")) }
  tab = open_xml(xml)
  expect reason_shown(tab) == "Line 5: <LineStatusReasonCode> has “GROUP”. {sub_lines}"
  expect not tab.is_visible("Write to the supplier") and tab.is_disabled("Booking")
}

test "a line that's for information or has a parent is refused, and one marked DETAIL isn't" {
  xml = real_xml(:cii)
  second = elements_of(xml).filter(it => it.name == "IncludedSupplyChainTradeLineItem")[1].source
  informing = with_marks(xml[second.start..second.end], "20", status("INFORMATION"))
  tab = open_xml("{xml[..second.end]}\n{informing}{xml[second.end..]}")
  expect reason_shown(tab) == "Line 27: <LineStatusReasonCode> has “INFORMATION”. {sub_lines}"
  drop(tab, "a.xml", with_marks(xml, "30", parent("20")))
  expect reason_shown(tab) == "Line 27: <ParentLineID> has “20”. {sub_lines}"

  var detailed = xml
  for number in ["10", "20", "30"] { detailed = with_marks(detailed, number, status("DETAIL")) }
  drop(tab, "a.xml", detailed)
  expect findings(tab) == real_findings
}

test "closing an invoice shows its neighbor, and closing the last offers the samples" {
  tab = open_sample(:clean)
  tab.click("Close this invoice")
  expect tab.is_visible("Invoice RE-26-4817")
  tab.click("Close this invoice")
  expect tab.is_visible("Drop an XML invoice here")
  tab.click("Two separate mistakes")
  expect tab.is_visible("Invoice 2026/11-0392")
}

table Move | text: Str? {
  change   | "<b>"
  restore  | "<a>"
  download | none
}

test "whatever was typed and downloaded, Close asks just if it would lose the text" {
  set_time_limit(3m)
  tab = open_xml("<a>")
  (first, tabs) = (each(Move.all), css(".document-bar .name"))
  for second in Move.all {
    for third in Move.all {
      tab.click("Edit a copy")
      var text = "<a>", kept = "<a>"
      for move in [first, second, third] {
        if move.text is some(typed) {
          tab.type(editor, typed)
          text = typed
        } else {
          tab.click("Download")
          kept = text
        }
      }

      tab.click("Close this invoice")
      expect tab.count(css("dialog")) == Int(text != kept)
      if text != kept {
        tab.press("escape")
        expect tab.count(tabs) == 3 and tab.value(editor) == text
        tab.click("Close this invoice")
        tab.click("Close the copy")
      }

      expect tab.count(tabs) == 2
    }
  }
}

test "a file that arrives while Close is asking isn't closed in the copy's place" {
  tab = open_tab("/")
  edit_copy(tab)
  tab.type(editor, "<a>")
  tab.click("Close this invoice")
  tab.add_file("a.xml", "text/xml", Sample.clean.xml.bytes)
  tab.drop_files(css("dialog"), ["a.xml"])
  tab.click("Close the copy")
  expect tab.texts(css(".document-bar .name")) == ["Sample: {Sample.per_hundred.title}", "a.xml"]
  expect tab.is_visible("Invoice KA-5530")
}
