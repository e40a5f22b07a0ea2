import ../rules/money { Fine }
import ../samples { Sample }
import ../testing/own_xml { invoice_xml, line_xml, totals_xml }

const sample: Str = embed "../samples/per_hundred.xml"

fn refusal(original: Str, changed: Str) -> Text {
  _ = read_invoice(sample.replace(original, changed)) catch problem { return problem.message }
  "It was accepted."
}

test "an invoice is read as it's stated" {
  invoice = read_invoice(sample)
  expect invoice.number == "RE-26-4817" and invoice.seller.name == "Voßkamp Schrauben KG"
  expect invoice.lines.map(line => line.net.value) == [419.52, 1559.25, 170.88, 93]
  expect invoice.lines.map(line => "{line.quote.per}") == ["100", "100", "100", "1"]
  expect invoice.lines[1].adjustments[0].percent == 10
  expect invoice.adjustments[0].method is :quoted(quote) and quote.quantity.value == 186
  expect invoice.tax_groups.get(7)?.tax.value == 6.51
}

test "a number that would have to be guessed at or rounded is refused" {
  text = each("419,52", "419.525", "125.0000", "", "419.52 €", "1.419.52")
  expect refusal("419.52", text)
    == "<Net> has “{text}”, but needs an amount such as 1234.50, with at most two decimals."
}

test "a prepayment with a German thousands point isn't read as a thousandth of itself" {
  expect refusal("<Due>", "<Prepaid>1.500</Prepaid><Due>")
    == "<Prepaid> has “1.500”, but needs an amount such as 1234.50, with at most two decimals."
}

test "values outside the format's range are refused" {
  expect refusal("419.52", "1000000000000") == "<Net> has more than twelve digits before the point."
  expect refusal(">2400<", ">1000000000<")
    == "<Quantity> has more than nine digits before the point."
  expect refusal(`per="100"`, `per="0"`).starts_with("<Price> is per “0”")
  expect refusal(`percent="5"`, `percent="101"`).starts_with("<Discount> has “101”")
  expect refusal("2026-12-14", "2026-02-30").starts_with("<IssueDate> has “2026-02-30”")
  expect refusal("EUR", "JPY") == "<Currency> has to be EUR."
}

test "nothing that could change an amount is skipped" {
  expect refusal("Charge>", "Surcharge>") == "<Surcharge> doesn't belong in <Invoice>."
  expect refusal("per=", "pro=") == "<Price> can't have the attribute “pro”."
  expect refusal("<Amount>441.60</Amount>", "") == "<Line> has no <Amount>."
  expect refusal(`<Discount percent="5">22.08</Discount>`, "")
    .starts_with("<Amount> is the amount before")
  expect refusal("</Reason>", "</Reason><Percent>2</Percent>").starts_with("<Percent> can't stand")
}

test "a rate can't have two groups, however it's spelled" {
  expect refusal("<TaxRate>7<", "<TaxRate>19.00<").starts_with("<TaxGroup> repeats a rate.")
}

test "UBL is told by its namespace, and a schema's name is let through" {
  ubl = `<Invoice xmlns="urn:oasis:names:specification:ubl:schema:xsd:Invoice-2">`
  expect refusal("<Invoice>", ubl) == "<Invoice> has no <DocumentCurrencyCode>."
  expect refusal("<Invoice>", `<Invoice xmlns="urn:sample" version="1">`) == "It was accepted."

  schema = `xmlns:xsi="urn:xsi" xsi:schemaLocation="a b" xsi:noNamespaceSchemaLocation="c.xsd"`
  expect refusal("<Invoice>", "<Invoice {schema}>") == "It was accepted."
}

test "a file that's full of namespaces is read without stalling" {
  namespaces = List.filled_by(110_000, at => " xmlns:n{at}=''").join("")
  expect refusal("<Invoice>", "<Invoice{namespaces}>") == "It was accepted."
}

test "an invoice whose root names another currency isn't shown in euros" {
  expect refusal("<Invoice>", `<Invoice currency="USD">`)
    == "<Invoice> can't have the attribute “currency”."
}

test "an invoice may have 100 adjustments and 20 rates, but no more" {
  fee = "<Charge><Reason>Fee</Reason><TaxRate>19</TaxRate><Amount>1</Amount></Charge>"
  expect refusal("<Totals>", "{fee.repeat(99)}<Totals>") == "It was accepted."
  expect refusal("<Totals>", "{fee.repeat(100)}<Totals>").contains("100 discounts and charges")

  lines = List.filled_by(21, rate => line_xml(1, 1, Fine(rate)))
  expect refusal("<Totals>", "{lines[..20].join("")}<Totals>") == "It was accepted."
  expect refusal("<Totals>", "{lines.join("")}<Totals>").contains("20 tax rates")
}

test "a quantity, a price or a percentage may have six decimals, but no more" {
  expect refusal(">2400<", ">2400.000001<") == "It was accepted."
  expect refusal(">2400<", ">2400.0000001<").starts_with("<Quantity> has “2400.0000001”")
  expect refusal(">3.85<", ">3.8500001<").starts_with("<Price> has “3.8500001”")
  expect refusal(`percent="5"`, `percent="5.0000001"`).starts_with("<Discount> has “5.0000001”")
}

test "an invoice needs a line, and a number" {
  expect read_invoice(invoice_xml(totals_xml(0, 0, 0))) fails Problem {
    message: "<Invoice> has no <Line>.",
    ..,
  }

  expect refusal("RE-26-4817", " ") == "<Number> is empty."
}

fn descendants(element: Element) -> List<Element> {
  element.children.flat_map(child => [child] + descendants(child))
}

test "wherever it stands, an unknown or repeated element or an unknown attribute is refused" {
  xml = Sample.clean.xml
  root = parse(xml)
  for element in [root] + descendants(root) {
    (start, end) = (element.source.start, element.source.end)
    (after_name, before_closing) = (start + 1 + element.name.size, end - 3 - element.name.size)
    expect read_invoice("{xml[..before_closing]}<Extra/>{xml[before_closing..]}") fails Problem {
      ..,
    }

    expect read_invoice("{xml[..after_name]} extra='1'{xml[after_name..]}") fails Problem { .. }
    if element.source.path is not "/Invoice/Line" | "/Invoice/Discount" | "/Invoice/Charge" {
      expect read_invoice(xml[..end] + xml[start..]) fails Problem { .. }
    }
  }
}
