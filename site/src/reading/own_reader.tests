import ../samples { Sample }
import ../testing/own_invoices { changed_sample }
import ../testing/own_xml { invoice_xml, totals_xml }
import ../testing/real_invoice { elements_of }
import ../testing/reports { refusal }
import ./element { Problem }
import ./reader { read_invoice }
import ./xml_parser { parse }

test "an invoice is read as it's stated" {
  invoice = read_invoice(Sample.per_hundred.xml)
  expect invoice.number == "RE-26-4817" and invoice.seller.name == "Voßkamp Schrauben KG"
  expect invoice.lines.map(line => line.net.value) == [419.52, 1559.25, 170.88, 93]
  expect invoice.lines.map(line => "{line.quote.per}") == ["100", "100", "100", "1"]
  expect invoice.lines[1].adjustments[0].method == :percent_of_goods(10)
  expect invoice.adjustments[0].method is :quoted(quote) and quote.quantity.value == 186
  expect invoice.tax_groups.get(7)?.tax.value == 6.51
}

test "a number that would have to be guessed at or rounded is refused" {
  text = each("419,52", "419.525", "125.0000", "", "419.52 €", "1.419.52")
  expect refusal(changed_sample("419.52", text)).message
    == "<Net> has “{text}”, but needs an amount such as 1234.50, with at most two decimals."
}

test "a prepayment with a German thousands point isn't read as a thousandth of itself" {
  expect refusal(changed_sample("<Due>", "<Prepaid>1.500</Prepaid><Due>")).message
    == "<Prepaid> has “1.500”, but needs an amount such as 1234.50, with at most two decimals."
}

test "values outside the format's range are refused" {
  expect refusal(changed_sample("419.52", "1000000000000")).message
    == "<Net> has more than twelve digits before the point."
  expect refusal(changed_sample(">2400<", ">1000000000<")).message
    == "<Quantity> has more than nine digits before the point."
  expect refusal(changed_sample(`per="100"`, `per="0"`)).message.starts_with("<Price> is per “0”")
  expect refusal(changed_sample(`percent="5"`, `percent="101"`)).message
    .starts_with("<Discount> has “101”")
  expect refusal(changed_sample("2026-12-14", "2026-02-30")).message
    .starts_with("<IssueDate> has “2026-02-30”")
  expect refusal(changed_sample("EUR", "JPY")).message == "<Currency> has to be EUR."
}

test "nothing that could change an amount is skipped" {
  expect refusal(changed_sample("Charge>", "Surcharge>")).message
    == "<Surcharge> doesn't belong in <Invoice>."
  expect refusal(changed_sample("per=", "pro=")).message
    == "<Price> can't have the attribute “pro”."
  expect refusal(changed_sample("<Amount>441.60</Amount>", "")).message == "<Line> has no <Amount>."
  expect refusal(changed_sample(`<Discount percent="5">22.08</Discount>`, "")).message
    .starts_with("<Amount> is the amount before")
  expect refusal(changed_sample("</Reason>", "</Reason><Percent>2</Percent>")).message
    .starts_with("<Percent> can't stand")
}

test "an invoice whose root names another currency isn't shown in euros" {
  expect refusal(changed_sample("<Invoice>", `<Invoice currency="USD">`)).message
    == "<Invoice> can't have the attribute “currency”."
}

test "a quantity, a price or a percentage may have six decimals, but no more" {
  expect read_invoice(changed_sample(">2400<", ">2400.000001<")) succeeds
  expect refusal(changed_sample(">2400<", ">2400.0000001<")).message
    .starts_with("<Quantity> has “2400.0000001”")
  expect refusal(changed_sample(">3.85<", ">3.8500001<")).message
    .starts_with("<Price> has “3.8500001”")
  expect refusal(changed_sample(`percent="5"`, `percent="5.0000001"`)).message
    .starts_with("<Discount> has “5.0000001”")
}

test "an invoice needs a line, and a number" {
  expect refusal(invoice_xml(totals_xml(0, 0, 0))).message == "<Invoice> has no <Line>."
  expect refusal(changed_sample("RE-26-4817", " ")).message == "<Number> is empty."
}

test "wherever it stands, an unknown or repeated element or an unknown attribute is refused" {
  xml = Sample.clean.xml
  for element in [parse(xml)] + elements_of(xml) {
    (start, end) = (element.source.start, element.source.end)
    (after_name, before_closing) = (start + 1 + element.name.size, end - 3 - element.name.size)
    expect read_invoice("{xml[..before_closing]}<Extra/>{xml[before_closing..]}") fails Problem {
      ..,
    }

    expect read_invoice("{xml[..after_name]} extra='1'{xml[after_name..]}") fails Problem { .. }

    if element.source.path is not "/Invoice/Line" | "/Invoice/Discount" | "/Invoice/Charge" {
      expect read_invoice(xml[..end] + xml[start..]) fails Problem { .. }
    }
  }
}
