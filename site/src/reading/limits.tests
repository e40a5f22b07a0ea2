import ../rules/money { Fine }
import ../testing/own_invoices { changed_sample }
import ../testing/own_xml { line_xml }
import ../testing/reports { refusal }
import ../testing/standard_invoices { simple_invoice }
import ./reader { read_invoice }
import ./syntax { Syntax }

test "an invoice may have 100 adjustments and 20 rates, but no more" {
  fee = "<Charge><Reason>Fee</Reason><TaxRate>19</TaxRate><Amount>1</Amount></Charge>"
  expect read_invoice(changed_sample("<Totals>", "{fee.repeat(99)}<Totals>")) succeeds
  expect refusal(changed_sample("<Totals>", "{fee.repeat(100)}<Totals>")).message
    .contains("100 discounts and charges")

  lines = List.filled_by(21, rate => line_xml(1, 1, Fine(rate)))
  expect read_invoice(changed_sample("<Totals>", "{lines[..20].join("")}<Totals>")) succeeds
  expect refusal(changed_sample("<Totals>", "{lines.join("")}<Totals>")).message
    .contains("20 tax rates")
}

test "a rate can't have two groups, however it's spelled" {
  expect refusal(changed_sample("<TaxRate>7<", "<TaxRate>19.00<")).message
    .starts_with("<TaxGroup> repeats a rate.")
}

test "the limit on discounts and charges holds in UBL and CII too" {
  var invoice = simple_invoice()
  invoice.adjustments = List.filled(101, invoice.adjustments[0])
  expect refusal(invoice.xml(each(Syntax.all))).message.contains("100 discounts and charges")
}
