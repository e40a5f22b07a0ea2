import ../reading/reader { read_invoice }
import ../samples { Sample }

test "two adjustments with one reason can be told apart" {
  expect english_name(:adjustment(1), read_invoice(Sample.clean.xml)) == "Freight"

  twice = read_invoice(Sample.clean.xml.replace("Framework discount", "Freight"))
  expect english_name(:adjustment(0), twice) == "Freight (1)"
  expect german_name(:adjustment(1), twice) == "Freight (2)"
}

test "a tax group is named by its rate" {
  invoice = read_invoice(Sample.clean.xml)
  expect english_name(:tax(5.5), invoice) == "VAT at 5,5%"
  expect english_name(:tax(5.5), invoice, style: :english) == "VAT at 5.5%"
  expect german_name(:tax_base(5.5), invoice) == "Bemessungsgrundlage 5,5%"
}
