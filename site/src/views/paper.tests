import test_tabs { BrowserTab, css, open_tab }
import ../reading/syntax { Syntax }
import ../rules/money { Fine }
import ../samples { Sample }
import ../testing/page_steps { drop, findings, inspect, open_sample, open_xml }
import ../testing/real_invoice {
  elements_of, line_with, real_findings, real_xml, with_foreign_tax, with_payee,
}
import ../testing/standard_invoices { wordy_xml, xml_with_terms }
import ../testing/standard_xml { TestTerms, tagged }

with test_tabs

test "the invoice shows each amount as it's stated" {
  tab = open_tab("/")
  expect tab.texts(css(".paper h2")) == ["Invoice RE-26-4817"]
  expect tab.texts(css(".seller strong, .buyer strong"))
    == ["Voßkamp Schrauben KG", "Hallstein Maschinenbau GmbH"]
  expect tab.texts(css(".facts dd")) == ["14.12.2026", "13.01.2027", "B-20931"]
  expect tab.texts(css(".item small"))[1] == "450 pcs at 3,85 € per 100 · VAT 19%"
  expect tab.texts(css(".lines .amount .stated")).join(" ")
    == "441,60 22,08 419,52 1.732,50 173,25 1.559,25 170,88 93,00"
  expect tab.texts(css(".totals .amount .stated")).join(" ")
    == "2.242,65 46,04 2.288,69 2.195,69 417,18 93,00 6,51 423,69 2.712,38 2.712,38"
}

test "wrong amounts are corrected, and only the first is marked as a mistake" {
  tab = open_tab("/")
  expect tab.texts(css(".amount[data-standing=mistake] .correction")) == ["17,33"]
  expect tab.texts(css(".amount[data-standing=carried] .correction")).join(" ")
    == "1,73 15,60 699,00 745,04 652,04 123,89 130,40 875,44 875,44"
}

test "discounts show their terms, and what's deducted has a minus" {
  tab = open_sample(:clean)
  expect tab.texts(css(".lines .rate")) == ["15%"]
  expect tab.texts(css(".totals small"))
    == ["2% of the lines at this rate · VAT 19%", "243 kg at 31,50 € per 100 · VAT 19%"]
  expect tab.texts(css(".totals dd")).filter(text => text.starts_with("−"))
    == ["− 72,49", "− 1.500,00"]
  expect tab.texts(css(".amount[data-standing=given] .stated")) == ["1.500,00"]
}

test "a tax group that the invoice leaves out is shown as missing" {
  tab = open_xml(
    Sample.clean.xml.replace("<TaxRate>7</TaxRate>\n    <Net>", "<TaxRate>5</TaxRate>\n    <Net>")
  )
  expect tab.count(css(".stated", text: "missing")) == 2
  inspect(tab, "Base for 5%")
  expect tab.texts(css(".comparison, .place"))
    == ["Not stated, should be 114,00 €", "The XML has no element for this."]
}

test "an XRechnung shows its parties, dates, notes, terms and attachments" {
  tab = open_xml(wordy_xml(each(Syntax.all)))
  expect tab.texts(css(".seller :is(strong, span)"))
    == ["Seller", "Weg 1, Halle 2", "4020 Linz (AT)"]
  expect tab.texts(css(".facts dd")) == ["01.12.2026", "31.12.2026", "30.11.2026", "B-1"]
  expect tab.texts(css(".small-print dd")) == ["ATU1", "AT01, AT02", "post@seller.example"]
  expect tab.texts(css(".item > *"))
    == ["10", "Part", "500 pcs at 25,00 € per 100 · VAT 19%", "Charge 88"]
  expect tab.texts(css(".remark")) == [
    "Ab Werk", "Danke", "Tax exemption: Reverse charge", "Payment terms: 30 Tage netto",
    "Attachment: a.pdf", "Attachment: Zeugnis",
  ]
}

test "every amount in an XRechnung is on the invoice, and leads to its element" {
  set_time_limit(3m)
  xml = with_foreign_tax(each(Syntax.all))
  tab = open_xml(xml)

  // This goes through the invoice's buttons by the keyboard, beginning with line 10's quantity.
  var reached = Set<Text>()
  tab.focus("2.500")
  for _ in 0..tab.count(css(".paper :is(.stated, .factor)")) {
    tab.press("enter")
    reached.add(
      tab.texts(css(".paper [aria-current=true]"))[0].replace(" €", "")
        + " "
        + tab.texts(css(".place"))[0]
    )
    tab.press("escape")
    tab.press("tab")
  }

  for element in elements_of(xml).filter(it => it.name.ends_with("Amount")) {
    shown = page_notation.price(Fine.read(element.text) else panic("it's a number"))
    expect reached.has("{shown} XML line {element.source.line} {element.source.path}")
  }

  expect tab.texts(css(".foreign dt")) == ["Total VAT in CHF Not checked"]
}

test "however three sets of terms are dated, each is shown, and no date is picked from several" {
  set_time_limit(3m)
  (syntax, tab) = (each(Syntax.all), open_tab("/"))
  sets: List<(TestTerms, Text)> = [
    (TestTerms { percent: "3.50", period: "7" }, "3,5% Skonto within 7 days"),
    (TestTerms { texts: ["Bar"], percent: "2" }, "Bar · 2% Skonto"),
    (TestTerms { texts: ["Sonst netto"] }, "Sonst netto"),
  ]
  for choice in 0..27 {
    days = [choice % 3, choice / 3 % 3, choice / 9]  // Day 0 is no date.
    stated = Set.of(days.filter(day => day > 0)).keys()
    var dated = List<TestTerms>(), lines = List<Text>()
    for at, (terms, words) in sets {
      dated.push(TestTerms { ..terms, due: if days[at] > 0 { "2027-02-0{days[at]}" } else { "" } })
      date = if stated.size > 1 and days[at] > 0 { " · by 0{days[at]}.02.2027" } else { "" }
      lines.push("Payment terms: {words}{date}")
    }

    drop(tab, "a.xml", xml_with_terms(dated, syntax))
    expect tab.texts(css(".remark")) == lines
    expect tab.texts(css(".facts dd"))[1..] == match stated {
      [] => []
      [day] => ["0{day}.02.2027"]
      else => ["See the payment terms"]
    }
  }
}

test "a real invoice is shown as it's stated, and adds up" {
  syntax = each(Syntax.all)
  tab = open_xml(real_xml(syntax))
  expect findings(tab) == real_findings
  expect tab.texts(css(".seller :is(strong, span), .buyer :is(strong, span)")) == [
    "Lieferant GmbH", "Werkstraße 1", "58095 Hagen", "Kunde AG", "Am Hafen 2", "70327 Stuttgart",
  ]
  expect tab.texts(css(".facts dd")) == ["04.01.2027", "03.02.2027", "B-4711"]
  expect tab.texts(css(".position")) == ["10", "20", "30"]
  expect tab.texts(css(".item > small")) == [
    "2.500 pcs at 18,60 € per 100 · VAT 19%",
    "List price 20,00 € less 1,40 € per 100",
    "12,5 kg at 8,40 € · VAT 19%",
    "2 pcs at 34,50 € · VAT 7%",
  ]
  expect tab.texts(css(".adjustments > div")) == [
    "Amount 465,00",
    "Mengenrabatt 10% of 465,00 − 46,50",
    "Aktionsrabatt 2% of 418,50 − 8,37",
    "Legierungszuschlag + 12,00",
  ]
  expect tab.texts(css(".lines td:last-child .stated")) == ["422,13", "105,00", "69,00"]
  expect tab.texts(css(".totals dd")).join(" | ")
    == "596,13 | − 15,81 | 40,00 | 8,50 | − 15,81 | 48,50 | 628,82 | 559,82 | 106,37 | 69,00 | 4,83 | 111,20 | 740,02 | − 200,00 | −0,02 | 540,00"
  expect tab.texts(css(".remark"))
    == ["Lieferung ab Werk", "Payment terms: Zahlbar in 30 Tagen ohne Abzug"]
  expect tab.texts(css(".small-print dd"))
    == ["DE123456789", "DE02120300000000202051", "rechnung@lieferant.example"]

  inspect(tab, "Amount due")
  (line, element) = if syntax == :ubl {
    (32, "<cbc:PayableAmount ")
  } else {
    (67, "<ram:DuePayableAmount>")
  }

  expect tab.texts(css(".place"))[0].starts_with("XML line {line} ")
  expect tab.has_text(css(".source [class*=marked]"), element)
}

test "a separate payee is named beside the IBAN, and the seller stays the seller" {
  (syntax, path) = each(
    (Syntax.ubl, "cac:PartyName/cbc:Name"),
    (Syntax.ubl, "cac:PartyLegalEntity/cbc:RegistrationName"),
    (Syntax.cii, "ram:Name"),
  )
  xml = with_payee(syntax, tagged(path, "Factor Bank AG"))
  account = css(".account > *")
  tab = open_xml(xml)
  expect tab.texts(account) == ["IBAN", "DE02120300000000202051", "Payee", "Factor Bank AG"]
  expect tab.texts(css(".seller strong")) == ["Lieferant GmbH"] and findings(tab) == real_findings

  drop(tab, "b.xml", xml.replace("DE02120300000000202051", ""))
  expect tab.texts(account) == ["Payee", "Factor Bank AG"]
  drop(tab, "c.xml", with_payee(syntax, ""))
  expect tab.texts(account) == ["IBAN", "DE02120300000000202051"] and findings(tab) == real_findings
}

test "Skonto is shown in words, and changes no figure" {
  (xml, usual) = (real_xml(each(Syntax.all)), "Zahlbar in 30 Tagen ohne Abzug")
  codes = "#SKONTO#TAGE=7#PROZENT=2.50#BASISBETRAG=500.00#\n#SKONTO#TAGE=14#PROZENT=2.00#\n"
  tab = open_xml(xml.replace(usual, "{codes}Sonst 30 Tage netto"))
  expect tab.texts(css(".remark")) == [
    "Lieferung ab Werk",
    "Payment terms: 2,5% Skonto within 7 days on 500,00 €",
    "Payment terms: 2% Skonto within 14 days",
    "Payment terms: Sonst 30 Tage netto",
  ]
  expect findings(tab) == real_findings

  drop(tab, "b.xml", xml.replace(usual, "#SKONTO#TAGE=bald#"))
  expect tab.texts(css(".remark")) == ["Lieferung ab Werk", "Payment terms: #SKONTO#TAGE=bald#"]
}

fn due_date_shown(tab: BrowserTab) -> Text { tab.texts(css(".facts div"))[1] }

test "each set of terms has a line, and its date if they differ" {
  xml = real_xml(:cii)
  usual = line_with(xml, "<ram:SpecifiedTradePaymentTerms>")
  early = tagged(
    "ram:SpecifiedTradePaymentTerms",
    tagged("ram:DueDateDateTime/udt:DateTimeString", "20270111")
      + tagged("ram:ApplicableTradePaymentDiscountTerms/ram:CalculationPercent", "2"),
  )
  lines: List<Text> = [
    "Payment terms: 2% Skonto · by 11.01.2027",
    "Payment terms: Zahlbar in 30 Tagen ohne Abzug · by 03.02.2027",
  ]
  tab = open_tab("/")
  for (terms, shown) in [(early + usual, lines), (usual + early, lines.reversed())] {
    drop(tab, "a.xml", xml.replace(usual, terms))
    expect tab.texts(css(".remark"))[1..] == shown
    expect due_date_shown(tab) == "Payable by See the payment terms"
      and findings(tab) == real_findings
  }
}

test "one set of terms keeps its due date, and shows its Skonto" {
  end = "</ram:DueDateDateTime>"
  skonto = tagged(
    "ram:ApplicableTradePaymentDiscountTerms",
    `<ram:BasisPeriodMeasure unitCode="DAY">14</ram:BasisPeriodMeasure>`
      + tagged("ram:CalculationPercent", "2"),
  )
  tab = open_xml(real_xml(:cii).replace(end, end + skonto))
  expect tab.texts(css(".remark"))[1..]
    == ["Payment terms: Zahlbar in 30 Tagen ohne Abzug · 2% Skonto within 14 days"]
  expect due_date_shown(tab) == "Payable by 03.02.2027" and findings(tab) == real_findings
}

test "a period without a percentage is a Skonto in CII, but not in UBL" {
  (syntax, after, path, words) = each(
    (
      Syntax.cii,
      "</ram:DueDateDateTime>",
      "ram:ApplicableTradePaymentDiscountTerms/ram:BasisPeriodMeasure",
      " · Skonto within 14 days",
    ),
    (Syntax.ubl, "Abzug</cbc:Note>", "cac:SettlementPeriod/cbc:DurationMeasure", ""),
  )
  period = tagged(path, "14").replace("Measure>14", "Measure unitCode='DAY'>14")
  expect real_xml(syntax).contains(after)
  tab = open_xml(real_xml(syntax).replace(after, after + period))
  expect tab.texts(css(".remark"))[1..] == ["Payment terms: Zahlbar in 30 Tagen ohne Abzug{words}"]
  expect due_date_shown(tab) == "Payable by 03.02.2027" and findings(tab) == real_findings
}
