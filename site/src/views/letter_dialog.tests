import test_tabs { css, open_tab }
import ../reading/syntax { Syntax }
import ../samples { Sample }
import ../testing/own_xml { group_xml, invoice_xml, line_xml, totals_xml }
import ../testing/page_steps { edit_copy, letters, open_sample, open_xml }
import ../testing/standard_invoices { one_line_invoice }
import ../testing/standard_xml { TestInvoice }

with test_tabs

test "the letter is copied in the language that's chosen, and is about the invoice that's shown" {
  tab = open_sample(:tax_by_line)
  tab.click("Write to the supplier")
  tab.click("Copy the letter")
  expect (tab.copied() else "").starts_with(
    "Rechnung D-77105: Bitte um Berichtigung\n\nSehr geehrte"
  )
  expect tab.is_visible("Copied.")

  tab.click("English")
  expect not tab.is_visible("Copied.")
  expect tab.has_text(css(".wording"), "We calculate 49.78 € (262.00 € × 19%).")
  tab.click("Copy the letter")
  expect (tab.copied() else "").contains("the amount due is 311.78 € instead of 311.80 €")

  link = tab.attribute("Open as email", "href") else ""
  expect link.starts_with("mailto:faktura@aumueller.example?subject=Invoice%20D-77105")
  tab.click("Done")
  expect tab.count(css(".wording")) == 0
}

test "the letter still opens as an email if the seller gives two addresses" {
  tab = open_xml(Sample.tax_by_line.xml.replace("</Email>", ", chef@aumueller.example</Email>"))
  tab.click("Write to the supplier")
  link = tab.attribute(css(".letter a"), "href") else ""
  expect link.starts_with("mailto:?subject=Rechnung%20D-77105")
}

test "a letter about a copy says so" {
  tab = open_tab("/")
  edit_copy(tab)
  tab.click("Write to the supplier")
  expect tab.is_visible(
    "This is about your edited copy, which may differ from what the supplier sent."
  )
}

test "a base with nothing at its rate is said to have no items" {
  groups = group_xml(19, 100, 19) + group_xml(7, 100, 7)
  tab = open_xml(invoice_xml(line_xml(100, 100, 19) + groups + totals_xml(100, 100, 26)))
  expect tab.texts(css(".summary :is(.where, dd)")) == ["Base for 7%", "126,00 €", "119,00 €"]
  (german, english) = letters(tab)
  expect german.contains(" 0,00 € (keine Posten zu diesem Steuersatz)")
  expect english.contains(" 0.00 € (no items at this rate)")
}

test "a sum of the charges with no charge is said to have no such items" {
  tab = open_xml(TestInvoice { ..one_line_invoice(), charges: "5.00" }.xml(each(Syntax.all)))
  expect tab.texts(css(".summary :is(.where, .effect, dd)"))
    == ["Sum of charges", "It doesn't reach the amount due.", "1.190,00 €", "1.190,00 €"]
  (german, english) = letters(tab)
  expect german.contains(" 0,00 € (keine solchen Posten)")
  expect english.contains(" 0.00 € (no such items)")
}
