// Real XRechnung and ZUGFeRD invoices, from the file to what the page says. Each is in both
// syntaxes.
import test_tabs { BrowserTab, css, open_tab }
import ../reading/syntax { Syntax }
import ../testing/page_steps { carriers, drop, findings, inspect, open_xml, reason_shown }
import ../testing/real_invoice {
  charged_per_piece, elements_of, line_with, parent, real_xml, restated, status, with_marks,
  with_payee, without_last_line,
}
import ../testing/standard_invoices { per_piece_invoice }
import ../testing/standard_xml { TestAdjustment, TestGroup, TestInvoice, TestLine, tagged }

with test_tabs

const adds_up: List<Text> = ["This invoice adds up", "540,00 €", "540,00 €"]

fn comparison(tab: BrowserTab, name: Str) -> Text {
  inspect(tab, name)
  tab.texts(css(".comparison"))[0]
}

test "a real invoice is shown as it's stated, and adds up" {
  syntax = each(Syntax.all)
  tab = open_xml(real_xml(syntax))
  expect findings(tab) == adds_up
  expect tab.texts(css(".seller :is(strong, span), .buyer :is(strong, span)")) == [
    "Lieferant GmbH", "Werkstraße 1", "58095 Hagen", "Kunde AG", "Am Hafen 2", "70327 Stuttgart",
  ]
  expect tab.texts(css(".facts dd")) == ["04.01.2027", "03.02.2027", "B-4711"]
  expect tab.texts(css(".position")) == ["10", "20", "30"]
  expect tab.texts(css(".item > small")) == [
    "2.500 pcs at 18,60 € per 100 · VAT 19%",
    "List price 20,00 € less 1,40 € per 100",
    "12,5 kg at 8,40 € · VAT 19%",
    "2 pcs at 34,50 € · VAT 7%",
  ]
  expect tab.texts(css(".steps > div")) == [
    "Amount 465,00",
    "Mengenrabatt 10% of 465,00 − 46,50",
    "Aktionsrabatt 2% of 418,50 − 8,37",
    "Legierungszuschlag + 12,00",
  ]
  expect tab.texts(css(".lines td:last-child .stated")) == ["422,13", "105,00", "69,00"]
  expect tab.texts(css(".totals dd")).join(" | ")
    == "596,13 | − 15,81 | 40,00 | 8,50 | − 15,81 | 48,50 | 628,82 | 559,82 | 106,37 | 69,00 | 4,83 | 111,20 | 740,02 | − 200,00 | −0,02 | 540,00"
  expect tab.texts(css(".remark"))
    == ["Lieferung ab Werk", "Payment terms: Zahlbar in 30 Tagen ohne Abzug"]
  expect tab.texts(css(".small-print dd"))
    == ["DE123456789", "DE02120300000000202051", "rechnung@lieferant.example"]

  inspect(tab, "Amount due")
  (line, element) = if syntax == :ubl {
    (32, "<cbc:PayableAmount ")
  } else {
    (67, "<ram:DuePayableAmount>")
  }

  expect tab.texts(css(".place"))[0].starts_with("XML line {line} ")
  expect tab.has_text(css(".source [class*=marked]"), element)
}

test "the namespaces' prefixes make no difference" {
  (ubl, cii) = (real_xml(:ubl), real_xml(:cii))
  xml = each(
    ubl
      .replace("cac", "ns2")
      .replace("cbc", "ns3")
      .replace("ubl:Invoice", "n:Invoice")
      .replace("xmlns:ubl", "xmlns:n"),
    ubl.replace("ubl:Invoice", "Invoice").replace("xmlns:ubl", "xmlns"),
    cii.replace("rsm", "a").replace("ram:", "").replace("xmlns:ram", "xmlns").replace("udt", "c"),
  )
  expect findings(open_xml(xml)) == adds_up
}

test "a price per hundred that's charged per piece is one mistake, in the line's first basis" {
  tab = open_xml(charged_per_piece(each(Syntax.all)))
  expect findings(tab) == [
    "One mistake, carried into 14 more figures",
    "Line 10 amount (first basis): The price is quoted per 100, but seems to have been charged per unit. It adds 46.867,88 € to the amount due.",
    "47.407,88 €",
    "540,00 €",
  ]
  expect comparison(tab, "Line 10 amount (first basis)") == "Stated 46.500,00 €, should be 465,00 €"

  tab.click("Write to the supplier")
  expect tab.has_text(css(".wording"), "1. Position 10, Grundbetrag für Mengenrabatt (Schraube M8)")
  expect not tab.has_text(css(".wording"), "Position 1,")
  tab.click("English")
  expect tab.has_text(css(".wording"), "1. Line 10 amount")
    and not tab.has_text(css(".wording"), "Line 1 ")
}

test "a sum of the charges that leaves one out is one mistake, even if the tax base uses it" {
  xml = restated(
    real_xml(each(Syntax.all)),
    "48.50>40.00 628.82>620.32 740.02>731.52 540.00>531.50",
  )
  tab = open_xml(xml)
  slip = "Sum of charges: “Verpackung” seems to have been left out."
  expect findings(tab) == [
    "One mistake, carried into 3 more figures",
    "{slip} It takes 8,50 € off the amount due.",
    "531,50 €",
    "540,00 €",
  ]

  one_rate = without_last_line(xml).replace(line_with(xml, ">4.83<"), "")
  changes = "596.13>527.13 559.82>551.32 620.32>551.32 106.37>104.75 111.20>104.75 731.52>656.07 531.50>456.05"
  drop(tab, "b.xml", restated(one_rate, changes))
  expect findings(tab) == [
    "One mistake, carried into 6 more figures",
    "{slip} It takes 10,12 € off the amount due.",
    "456,05 €",
    "466,17 €",
  ]
  expect carriers(tab).has("Base for 19%")
}

test "a wrong line is carried through two discounts, the second of which rests on the first" {
  xml = restated(real_xml(each(Syntax.all)), "105.00>115.00 596.13>606.13 15.81>26.53")
  first = line_with(xml, "Treuerabatt")
  second = restated(first, "Treuerabatt>Jahresbonus 3>2 26.53>10.42 527.13>521.02")
  both = xml.replace(first, restated(first, "26.53>16.11 527.13>537.13") + second)
  tab = open_xml(
    restated(
      both,
      "559.82>559.10 106.37>106.23 628.82>628.10 111.20>111.06 740.02>739.16 540.00>539.14",
    )
  )
  expect tab.texts(css(".summary :is(h2, .where, .effect, .unchecked, .flat-basis, dd)")) == [
    "One mistake, carried into 12 more figures",
    "Line 20 net",
    "It adds 11,32 € to the amount due.",
    "539,14 €",
    "527,82 €",
  ]
  for name in ["Basis of Treuerabatt", "Treuerabatt", "Basis of Jahresbonus", "Jahresbonus"] {
    expect tab.count(css(".paper [data-standing=carried] [aria-label^='{name}:']")) == 1
  }

  expect comparison(tab, "Jahresbonus") == "Stated 10,42 €, should be 10,23 €"
  expect comparison(tab, "Basis of Jahresbonus") == "Stated 521,02 €, should be 511,32 €"
}

test "a basis that follows from nothing is taken as stated, and its discount is still checked" {
  changes = "527.13>422.13 15.81>12.66 559.82>562.97 106.37>106.96 628.82>631.97 111.20>111.79 740.02>743.76 540.00>543.74"
  xml = restated(real_xml(each(Syntax.all)), changes)
  tab = open_xml(xml)
  unchecked = "Treuerabatt is unchecked. Its basis of 422,13 € is kept as stated, since it follows from nothing else on the invoice."
  rests = "The recomputed amounts rest on it."
  expect findings(tab) == ["This invoice adds up", unchecked, rests, "543,74 €", "543,74 €"]

  slip = "12.66>13.66 562.97>561.97 106.96>106.77 631.97>630.97 111.79>111.60 743.76>742.57 543.74>542.55"
  drop(tab, "b.xml", restated(xml, slip))
  expect tab.texts(css(".summary :is(.where, .effect, .unchecked, dd)")) == [
    "Treuerabatt",
    "It takes 1,19 € off the amount due.",
    unchecked,
    rests,
    "542,55 €",
    "543,74 €",
  ]
}

test "a line's amount is worked out, unless its first basis leads to its net" {
  syntax = each(Syntax.all)
  var charged = per_piece_invoice()
  charged.lines[0].adjustments = [
    TestAdjustment { is_charge: true, percent: "5", basis: "40.00", amount: "2.00" },
  ]
  tab = open_xml(restated(charged.xml(syntax), "12490.00>127.00"))
  expect tab.texts(css(".summary :is(h2, .which, .basis, dd)"))
    == ["This invoice adds up", "Line 10 charge", "127,00 €", "127,00 €"]
  expect tab.texts(css(".remark")) == ["Tax exemption: Reverse charge"]
  expect tab.texts(css(".steps > div")) == ["Amount 125,00", "Charge 5% of 40,00 + 2,00"]
  expect comparison(tab, "Line 10 amount") == "Worked out as 125,00 €"

  drop(tab, "b.xml", per_piece_invoice().xml(syntax))
  expect tab.texts(css(".summary li p")) == [
    "Line 10 net: The price is quoted per 100, but seems to have been charged per unit. It adds 12.375,00 € to the amount due.",
  ]
  expect comparison(tab, "Line 10 net") == "Stated 12.490,00 €, should be 115,00 €"
}

test "padded decimals, a delivery address and an embedded PDF of 1 MB change nothing" {
  syntax = each(Syntax.all)
  xml = real_xml(syntax)
  pdf = "mimeCode='application/pdf' filename='Lieferschein.pdf'>{"JVBE".repeat(350_000)}"
  (delivered, attached) = match syntax {
    :ubl => (
      xml.replace(
        "<cac:PaymentMeans>",
        "<cac:Delivery><cac:DeliveryLocation><cac:Address><cbc:CityName>Ulm</cbc:CityName></cac:Address></cac:DeliveryLocation></cac:Delivery><cac:PaymentMeans>",
      ),
      xml.replace(
        "<cac:AccountingSupplierParty>",
        "<cac:AdditionalDocumentReference><cbc:ID>1</cbc:ID><cac:Attachment><cbc:EmbeddedDocumentBinaryObject {pdf}</cbc:EmbeddedDocumentBinaryObject></cac:Attachment></cac:AdditionalDocumentReference><cac:AccountingSupplierParty>",
      ),
    )
    :cii => (
      xml.replace(
        "Delivery/>",
        "Delivery><ram:ShipToTradeParty><ram:Name>Werk 2</ram:Name><ram:PostalTradeAddress><ram:CityName>Ulm</ram:CityName></ram:PostalTradeAddress></ram:ShipToTradeParty></ram:ApplicableHeaderTradeDelivery>",
      ),
      xml.replace(
        "</ram:BuyerOrderReferencedDocument>",
        "</ram:BuyerOrderReferencedDocument><ram:AdditionalReferencedDocument><ram:AttachmentBinaryObject {pdf}</ram:AttachmentBinaryObject></ram:AdditionalReferencedDocument>",
      ),
    )
  }

  tab = open_tab("/")
  for changed in [restated(xml, "422.13>422.1300"), delivered, attached] {
    drop(tab, "a.xml", changed)
    expect changed != xml and findings(tab) == adds_up
  }

  expect tab.texts(css(".remark")).has("Attachment: Lieferschein.pdf")
}

test "a separate payee is named beside the IBAN, and the seller stays the seller" {
  (syntax, path) = each(
    (Syntax.ubl, "cac:PartyName/cbc:Name"),
    (Syntax.ubl, "cac:PartyLegalEntity/cbc:RegistrationName"),
    (Syntax.cii, "ram:Name"),
  )
  xml = with_payee(syntax, tagged(path, "Factor Bank AG"))
  account = css(".account > *")
  tab = open_xml(xml)
  expect tab.texts(account) == ["IBAN", "DE02120300000000202051", "Payee", "Factor Bank AG"]
  expect tab.texts(css(".seller strong")) == ["Lieferant GmbH"] and findings(tab) == adds_up

  drop(tab, "b.xml", xml.replace("DE02120300000000202051", ""))
  expect tab.texts(account) == ["Payee", "Factor Bank AG"]
  drop(tab, "c.xml", with_payee(syntax, ""))
  expect tab.texts(account) == ["IBAN", "DE02120300000000202051"] and findings(tab) == adds_up
}

test "Skonto is shown in words, and changes no figure" {
  (xml, usual) = (real_xml(each(Syntax.all)), "Zahlbar in 30 Tagen ohne Abzug")
  codes = "#SKONTO#TAGE=7#PROZENT=2.50#BASISBETRAG=500.00#\n#SKONTO#TAGE=14#PROZENT=2.00#\n"
  tab = open_xml(xml.replace(usual, "{codes}Sonst 30 Tage netto"))
  expect tab.texts(css(".remark")) == [
    "Lieferung ab Werk",
    "Payment terms: 2,5% Skonto within 7 days on 500,00 €",
    "Payment terms: 2% Skonto within 14 days",
    "Payment terms: Sonst 30 Tage netto",
  ]
  expect findings(tab) == adds_up

  drop(tab, "b.xml", xml.replace(usual, "#SKONTO#TAGE=bald#"))
  expect tab.texts(css(".remark")) == ["Lieferung ab Werk", "Payment terms: #SKONTO#TAGE=bald#"]
}

test "a third decimal, a credit note and dollars are refused, each with its reason" {
  xml = real_xml(each(Syntax.all))
  tab = open_xml(restated(xml, "422.13>422.131"))
  expect reason_shown(tab)
    .ends_with("has “422.131”, but needs an amount such as 1234.50, with at most two decimals.")
  drop(tab, "a.xml", restated(xml, "380>381"))
  expect reason_shown(tab) == "This is a credit note. The page checks only invoices."
  drop(tab, "a.xml", restated(xml, "EUR>USD"))
  expect reason_shown(tab).ends_with("has “USD”, but the page checks only invoices in euros.")
}

test "every type of credit note is refused, and a corrected or a partial invoice isn't" {
  xml = real_xml(each(Syntax.all))
  tab = open_tab("/")
  for code in [81, 83, 261, 262, 296, 308, 396, 420, 458, 532] {
    drop(tab, "a.xml", restated(xml, "380>{code}"))
    expect reason_shown(tab) == "This is a credit note. The page checks only invoices."
  }

  for code in [384, 326] {
    drop(tab, "a.xml", restated(xml, "380>{code}"))
    expect findings(tab) == adds_up
  }
}

test "a charge that the page can't place is refused by its name and line" {
  terms = "<ram:SpecifiedTradePaymentTerms>"
  charge = "<ram:SpecifiedLogisticsServiceCharge>\n<ram:AppliedAmount>5.00</ram:AppliedAmount></ram:SpecifiedLogisticsServiceCharge>"
  expect reason_shown(open_xml(real_xml(:cii).replace(terms, charge + terms)))
    == "Line 58: <AppliedAmount> is an amount that the page can't place. Skipping it could blame an honest supplier."
}

const sub_lines = "The page can't check sub-lines, groups or lines that are only for information. Counting them could blame an honest supplier."

test "an assembly with its parts is refused, and gets no letter or booking" {
  invoice = TestInvoice {
    lines: [("1", "300.00"), ("1.1", "100.00"), ("1.2", "200.00")].map(((number, net)) => TestLine {
      number,
      price: net,
      net,
    }),
    groups: [TestGroup { base: "300.00", tax: "57.00" }],
    total_lines: "300.00",
    net: "300.00",
    tax: "57.00",
    gross: "357.00",
    due: "357.00",
  }

  var xml = with_marks(invoice.xml(:cii), "1", status("GROUP"))
  for part in ["1.1", "1.2"] { xml = with_marks(xml, part, parent("1") + status("DETAIL")) }
  tab = open_xml(xml)
  expect reason_shown(tab) == "Line 5: <LineStatusReasonCode> has “GROUP”. {sub_lines}"
  expect not tab.is_visible("Write to the supplier") and tab.is_disabled("Booking")
}

test "a line that's for information or has a parent is refused, and one marked DETAIL isn't" {
  xml = real_xml(:cii)
  second = elements_of(xml).filter(it => it.name == "IncludedSupplyChainTradeLineItem")[1].source
  informing = with_marks(xml[second.start..second.end], "20", status("INFORMATION"))
  tab = open_xml("{xml[..second.end]}\n{informing}{xml[second.end..]}")
  expect reason_shown(tab) == "Line 27: <LineStatusReasonCode> has “INFORMATION”. {sub_lines}"
  drop(tab, "a.xml", with_marks(xml, "30", parent("20")))
  expect reason_shown(tab) == "Line 27: <ParentLineID> has “20”. {sub_lines}"

  var detailed = xml
  for number in ["10", "20", "30"] { detailed = with_marks(detailed, number, status("DETAIL")) }
  drop(tab, "a.xml", detailed)
  expect findings(tab) == adds_up
}

fn payable_by(tab: BrowserTab) -> Text { tab.texts(css(".facts div"))[1] }

test "each set of terms has a line, and its date if they differ" {
  xml = real_xml(:cii)
  usual = line_with(xml, "<ram:SpecifiedTradePaymentTerms>")
  early = tagged(
    "ram:SpecifiedTradePaymentTerms",
    tagged("ram:DueDateDateTime/udt:DateTimeString", "20270111")
      + tagged("ram:ApplicableTradePaymentDiscountTerms/ram:CalculationPercent", "2"),
  )
  lines: List<Text> = [
    "Payment terms: 2% Skonto · by 11.01.2027",
    "Payment terms: Zahlbar in 30 Tagen ohne Abzug · by 03.02.2027",
  ]
  tab = open_tab("/")
  for (terms, shown) in [(early + usual, lines), (usual + early, lines.reversed())] {
    drop(tab, "a.xml", xml.replace(usual, terms))
    expect tab.texts(css(".remark"))[1..] == shown
    expect payable_by(tab) == "Payable by See the payment terms" and findings(tab) == adds_up
  }
}

test "one set of terms keeps its due date, and shows its Skonto" {
  end = "</ram:DueDateDateTime>"
  skonto = tagged(
    "ram:ApplicableTradePaymentDiscountTerms",
    `<ram:BasisPeriodMeasure unitCode="DAY">14</ram:BasisPeriodMeasure>`
      + tagged("ram:CalculationPercent", "2"),
  )
  tab = open_xml(real_xml(:cii).replace(end, end + skonto))
  expect tab.texts(css(".remark"))[1..]
    == ["Payment terms: Zahlbar in 30 Tagen ohne Abzug · 2% Skonto within 14 days"]
  expect payable_by(tab) == "Payable by 03.02.2027" and findings(tab) == adds_up
}
