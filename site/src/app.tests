import test_tabs { BrowserTab, css, open_tab }
import ./reading/syntax { Syntax }
import ./testing/own_invoices { long_invoice_xml }
import ./testing/page_steps { drop, edit_copy, editor, findings, inspect, open_xml, reason_shown }
import ./testing/real_invoice { real_findings, real_xml, restated }
import ./testing/standard_invoices { crowded_invoice, xml_with_terms }
import ./testing/standard_xml { TestAdjustment, TestTerms }

with test_tabs

test "several files are opened at once, each in its own tab" {
  tab = open_tab("/")
  tab.add_file("a.xml", "text/xml", Sample.clean.xml.bytes)
  tab.add_file("b.xml", "text/xml", Sample.misprint.xml.bytes)
  tab.drop_files(css(".top-bar"), ["a.xml", "b.xml"])
  expect tab.texts(css(".paper h2")) == ["Invoice AR-260981"]
  tab.click("a.xml")
  expect tab.texts(css(".paper h2")) == ["Invoice KA-5530"]
}

test "a file can be chosen with the button" {
  tab = open_tab("/")
  tab.add_file("a.xml", "text/xml", Sample.clean.xml.bytes)
  tab.type(css("input[type=file]"), "a.xml")
  expect tab.texts(css(".paper h2")) == ["Invoice KA-5530"]
}

test "a file that's dropped twice gets one tab, but a corrected one gets its own" {
  tab = open_xml(Sample.misprint.xml)
  drop(tab, "a.xml", Sample.misprint.xml)
  expect tab.count(css(".document-bar .name")) == 2
  drop(tab, "a.xml", Sample.misprint.xml.replace("678.00", "687.00"))
  expect tab.count(css(".document-bar .name")) == 3
  expect tab.count(css(".correction")) == 0
}

test "a file that can't be read says why, and shows no figures from the one before" {
  tab = open_xml(Sample.clean.xml.replace("Order>", "Odrer>"))
  expect reason_shown(tab) == "Line 6: <Odrer> doesn't belong in <Invoice>."
  expect tab.count(css(".amount")) == 0
  drop(tab, "a.pdf", "%PDF-1.7")
  expect tab.is_visible("This is a PDF. Open the XML file that came with it.")
  drop(tab, "empty.xml", "")
  expect tab.is_visible("The file is empty.")
  drop(tab, "huge.xml", " ".repeat(2_000_001))
  expect tab.is_visible("The page reads files of up to 2 MB, and this one is larger.")
}

test "a file that replaces one which was too large is refused for its own reason" {
  tab = open_xml(" ".repeat(2_000_001))
  drop(tab, "a.xml", "%PDF-1.7")
  expect reason_shown(tab) == "This is a PDF. Open the XML file that came with it."
}

test "what's said of a file doesn't depend on an earlier one with its name" {
  set_time_limit(120s)
  contents: List<Text> = ["", "%PDF-1.7", "PK\u{0}", "<Invoice>", Sample.clean.xml]
  (earlier, later) = (contents[each(0..contents.size)], contents[each(0..contents.size)])
  verdict = css(".unreadable p, .summary h2")
  tab = open_tab("/")
  drop(tab, "alone.xml", later)
  alone = tab.texts(verdict)
  drop(tab, "a.xml", earlier)
  drop(tab, "a.xml", later)
  expect alone.size == 1 and tab.texts(verdict) == alone
}

test "an invoice of nearly 2 MB is checked to its last line" {
  set_time_limit(120s)
  tab = open_xml(long_invoice_xml(15_000, [14_999]))
  expect tab.texts(css(".summary :is(.where, dd)"))
    == ["Line 15000 net", "178.501,19 €", "178.500,00 €"]
  tab.click("Booking")
  expect tab.texts(css(".booking .sums")) == ["Sums 150.000,00 28.500,00 178.500,00"]
}

test "an XRechnung of nearly 2 MB, with all the discounts that it may have, is checked" {
  set_time_limit(3m)
  (syntax, lines) = each((Syntax.ubl, 690), (Syntax.cii, 420))
  xml = crowded_invoice(lines, 20).xml(syntax)
  expect 1_800_000 < xml.size <= 2_000_000
  tab = open_xml(xml)
  expect tab.texts(css(".summary .where")) == ["Line {lines} net"]
  expect tab.texts(css(".summary .effect")) == ["It adds 1,00 € to the amount due."]
  inspect(tab, "Line 1 basis of discount (20)")
  expect tab.count(css(".working td button")) > 1
}

test "an XRechnung of nearly 2 MB, whose lines' discounts are all unchecked, is checked" {
  set_time_limit(3m)
  var invoice = crowded_invoice(600, 20)
  for edit line in invoice.lines {
    line.adjustments = List.filled(20, TestAdjustment { percent: "1", amount: "1" })
  }

  xml = invoice.xml(:ubl)
  expect 1_800_000 < xml.size <= 2_000_000
  tab = open_xml(xml)
  tab.click("Booking")
  for part in [".summary", ".booking"] { expect tab.has_text(css(part), "on 11997 more ") }
  tab.click("Write to the supplier")
  expect tab.has_text(css(".wording"), "für 11990 weitere Posten")
}

test "nearly 2 MB of payment terms are shown to the last" {
  set_time_limit(3m)
  sets = List.filled_by(6600, at => TestTerms {
    texts: ["Rate {at + 1}"],
    due: "2027-02-0{at % 9 + 1}",
    percent: "2",
  })

  xml = xml_with_terms(sets, :cii)
  expect 1_800_000 < xml.size <= 2_000_000
  tab = open_xml(xml)
  expect tab.texts(css(".remark:last-of-type"))
    == ["Payment terms: Rate 6600 · 2% Skonto · by 03.02.2027"]
}

test "random clicking and typing never breaks the page" {
  set_time_limit(5m)
  tab = open_tab("/")
  tab.run_random_steps(120)
  expect tab.count(css("h1")) == 1
}

test "the page fits a phone and a laptop, and no amount is cut short" {
  tab = open_xml(
    Sample.per_hundred.xml.replace("1559.25", "-999999999.25"),
    window: (each(390, 1280), 800),
  )
  expect not tab.overflows_horizontally(css("html"))
  expect not tab.overflows_horizontally(css(".box .value", text: "−999.999.999,25"))
  expect not tab.overflows_horizontally(css("td:has([aria-label^='Line 2 net:'])"))
}

// An invoice with a mistake in a line for "Träger 5 €", whose bytes are those of ISO-8859-15.
fn drop_declared_as(tab: BrowserTab, encoding: Str) {
  (before, after) = long_invoice_xml(1, [0]).cut_text("Part")
  start = "<?xml version='1.0' encoding='{encoding}'?>{before}"
  drop(tab, "a.xml", concat([start, "Tr", [0xe4], "ger 5 ", [0xa4], after else ""]))
}

test "a copy closes at once unless it has been changed, and again once it's downloaded" {
  tab = open_tab("/")
  drop_declared_as(tab, "iso-8859-15")
  edit_copy(tab)
  tab.click("Close this invoice")
  expect tab.count(css("dialog")) == 0 and tab.count(css(".document-bar .name")) == 2

  edit_copy(tab)
  tab.press_in(editor, "control+end")
  tab.press("x")
  tab.click("Close this invoice")
  expect tab.is_visible("Close this copy and lose your changes?")
  tab.click("Keep editing")
  expect tab.value(editor).ends_with("</Invoice>x")

  tab.click("Download")
  expect tab.downloads()[0].text().contains("Träger 5 €")
  tab.click("Close this invoice")
  expect tab.count(css("dialog")) == 0 and tab.count(css(".document-bar .name")) == 2
}

test "a file that isn't UTF-8 goes by its declaration, on the page and in the letter" {
  tab = open_tab("/")
  drop_declared_as(tab, "iso-8859-15")
  expect tab.texts(css(".description")) == ["Träger 5 €"]
  tab.click("Write to the supplier")
  expect tab.has_text(css(".wording"), "(Träger 5 €)")
  tab.click("Done")

  drop_declared_as(tab, "ISO-8859-1")
  expect tab.texts(css(".description")) == ["Träger 5 ¤"]
  drop_declared_as(tab, "ISO-8859-2")
  expect reason_shown(tab).contains("“ISO-8859-2”") and tab.count(css(".description")) == 0
}

test "the namespaces' prefixes make no difference" {
  (ubl, cii) = (real_xml(:ubl), real_xml(:cii))
  xml = each(
    ubl
      .replace("cac", "ns2")
      .replace("cbc", "ns3")
      .replace("ubl:Invoice", "n:Invoice")
      .replace("xmlns:ubl", "xmlns:n"),
    ubl.replace("ubl:Invoice", "Invoice").replace("xmlns:ubl", "xmlns"),
    cii.replace("rsm", "a").replace("ram:", "").replace("xmlns:ram", "xmlns").replace("udt", "c"),
  )
  expect findings(open_xml(xml)) == real_findings
}

test "padded decimals, a delivery address and an embedded PDF of 1 MB change nothing" {
  syntax = each(Syntax.all)
  xml = real_xml(syntax)
  pdf = "mimeCode='application/pdf' filename='Lieferschein.pdf'>{"JVBE".repeat(350_000)}"
  (delivered, attached) = match syntax {
    :ubl => (
      xml.replace(
        "<cac:PaymentMeans>",
        "<cac:Delivery><cac:DeliveryLocation><cac:Address><cbc:CityName>Ulm</cbc:CityName></cac:Address></cac:DeliveryLocation></cac:Delivery><cac:PaymentMeans>",
      ),
      xml.replace(
        "<cac:AccountingSupplierParty>",
        "<cac:AdditionalDocumentReference><cbc:ID>1</cbc:ID><cac:Attachment><cbc:EmbeddedDocumentBinaryObject {pdf}</cbc:EmbeddedDocumentBinaryObject></cac:Attachment></cac:AdditionalDocumentReference><cac:AccountingSupplierParty>",
      ),
    )
    :cii => (
      xml.replace(
        "Delivery/>",
        "Delivery><ram:ShipToTradeParty><ram:Name>Werk 2</ram:Name><ram:PostalTradeAddress><ram:CityName>Ulm</ram:CityName></ram:PostalTradeAddress></ram:ShipToTradeParty></ram:ApplicableHeaderTradeDelivery>",
      ),
      xml.replace(
        "</ram:BuyerOrderReferencedDocument>",
        "</ram:BuyerOrderReferencedDocument><ram:AdditionalReferencedDocument><ram:AttachmentBinaryObject {pdf}</ram:AttachmentBinaryObject></ram:AdditionalReferencedDocument>",
      ),
    )
  }

  tab = open_tab("/")
  for changed in [restated(xml, "422.13>422.1300"), delivered, attached] {
    drop(tab, "a.xml", changed)
    expect changed != xml and findings(tab) == real_findings
  }

  expect tab.texts(css(".remark")).has("Attachment: Lieferschein.pdf")
}

const readme: Str = embed "../../README.md"

test "README.md's example runs as it's shown" {
  // Every other piece is a fenced block, whose first line names its language.
  pieces = readme.split_text("```").list()
  (xml, summary, letter) = (pieces[1].lines()[1..], pieces[3].lines()[1..], pieces[5].lines()[1..])
  tab = open_xml(xml.join("\n"))
  expect tab.texts(css(".summary :is(h2, li p, dl > div)")).join("\n") == summary.join("\n")
  tab.click("Write to the supplier")
  tab.click("English")
  tab.click("Copy the letter")
  expect (tab.copied() else "").cut_text("\n\n").1 == letter.join("\n")
}
