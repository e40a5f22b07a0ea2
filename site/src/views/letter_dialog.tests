import test_tabs { css, open_tab }
import ../samples { Sample }
import ../testing/page_steps { edit_copy, open_sample, open_xml }

with test_tabs

test "the letter is copied in the language that's chosen, and is about the invoice that's shown" {
  tab = open_sample(:tax_by_line)
  tab.click("Write to the supplier")
  tab.click("Copy the letter")
  expect (tab.copied() else "").starts_with(
    "Rechnung D-77105: Bitte um Berichtigung\n\nSehr geehrte"
  )
  expect tab.is_visible("Copied.")

  tab.click("English")
  expect not tab.is_visible("Copied.")
  expect tab.has_text(css(".wording"), "We calculate 49.78 € (262.00 € × 19%).")
  tab.click("Copy the letter")
  expect (tab.copied() else "").contains("the amount due is 311.78 € instead of 311.80 €")

  link = tab.attribute("Open as email", "href") else ""
  expect link.starts_with("mailto:faktura@aumueller.example?subject=Invoice%20D-77105")
  tab.click("Done")
  expect tab.count(css(".wording")) == 0
}

test "the letter still opens as an email if the seller gives two addresses" {
  tab = open_xml(Sample.tax_by_line.xml.replace("</Email>", ", chef@aumueller.example</Email>"))
  tab.click("Write to the supplier")
  link = tab.attribute(css(".letter a"), "href") else ""
  expect link.starts_with("mailto:?subject=Rechnung%20D-77105")
}

test "a letter about a copy says so" {
  tab = open_tab("/")
  edit_copy(tab)
  tab.click("Write to the supplier")
  expect tab.is_visible(
    "This is about your edited copy, which may differ from what the supplier sent."
  )
}
