import ../reading/reader { read_invoice }
import ../samples { Sample }

test "two adjustments with one reason can be told apart" {
  expect figure_name(:adjustment(1), read_invoice(Sample.clean.xml), :page) == "Freight"

  twice = read_invoice(Sample.clean.xml.replace("Framework discount", "Freight"))
  expect figure_name(:adjustment(0), twice, :page) == "Freight (1)"
  expect figure_name(:adjustment(1), twice, :german_letter) == "Freight (2)"
}

test "a tax group is named by its rate" {
  invoice = read_invoice(Sample.clean.xml)
  expect figure_name(:tax(5.5), invoice, :page) == "VAT at 5,5%"
  expect figure_name(:tax(5.5), invoice, :english_letter) == "VAT at 5.5%"
  expect figure_name(:tax_base(5.5), invoice, :german_letter) == "Bemessungsgrundlage 5,5%"
}
