import ../testing/real_invoice { elements_of, real_xml, with_foreign_tax }
import ../testing/reports { refusal }
import ./reader { read_invoice }
import ./syntax { Syntax }

// The file is refused at the element's line, in a sentence that begins with these words.
fn expect_refused_at(element: Element, xml: Str, words: Str) {
  problem = refusal(xml)
  expect problem.line == element.source.line and problem.message.starts_with(words)
}

test "wherever it stands, an unknown element is skipped, unless it's an amount" {
  set_time_limit(120s)
  xml = real_xml(each(Syntax.all))
  for element in elements_of(xml) {
    (before, after) = (xml[..element.source.start], xml[element.source.start..])
    expect read_invoice("{before}<x:Extra>1</x:Extra>{after}") succeeds
    with_fee = "{before}<Extra><x:FeeAmount>1</x:FeeAmount></Extra>{after}"
    expect_refused_at(element, with_fee, "<FeeAmount> is an amount that the page can't place.")
  }
}

test "any amount is refused if it's repeated, or isn't in euros" {
  xml = real_xml(each(Syntax.all))
  for element in elements_of(xml).filter(it => it.name.ends_with("Amount")) {
    (start, end) = (element.source.start, element.source.end)
    named = "<{element.name}> "
    expect_refused_at(element, xml[..end] + xml[start..], named)

    in_dollars = "<{element.name} currencyID='USD'>{element.text}</{element.name}>"
    expect_refused_at(element, "{xml[..start]}{in_dollars}{xml[end..]}", "{named}is in “USD”")
  }
}

test "a total VAT in a second currency stands beside the one in euros, or is in the tax currency" {
  syntax = each(Syntax.all)
  totals = read_invoice(with_foreign_tax(syntax)).totals
  expect totals.tax?.value == 111.20 and totals.foreign_tax?.amount.value == 104.53

  currency = if syntax == :ubl { "<cbc:DocumentCurrencyCode>" } else { "<ram:InvoiceCurrencyCode>" }
  alone = real_xml(syntax)
    .replace(`"EUR">111.20`, `"CHF">104.53`)
    .replace(currency, "<TaxCurrencyCode>CHF</TaxCurrencyCode>{currency}")
  expect read_invoice(alone).totals.tax is none
  expect read_invoice(alone).totals.foreign_tax?.currency == "CHF"
}
