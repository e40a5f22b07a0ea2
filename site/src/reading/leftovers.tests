import ../testing/real_invoice { elements_of, real_xml, with_foreign_tax }
import ./reader { read_invoice }
import ./syntax { Syntax }

fn refusal(xml: Str) -> Text {
  _ = read_invoice(xml) catch problem { return "{problem.line else 0}: {problem.message}" }
  "It was accepted."
}

test "wherever it stands, an unknown element is skipped, unless it's an amount" {
  set_time_limit(120s)
  xml = real_xml(each(Syntax.all))
  for element in elements_of(xml) {
    (before, after) = (xml[..element.source.start], xml[element.source.start..])
    expect refusal("{before}<x:Extra>1</x:Extra>{after}") == "It was accepted."
    expect refusal("{before}<Extra><x:FeeAmount>1</x:FeeAmount></Extra>{after}")
      .starts_with("{element.source.line}: <FeeAmount> is an amount that the page can't place.")
  }
}

test "any amount is refused if it's repeated, or isn't in euros" {
  xml = real_xml(each(Syntax.all))
  for element in elements_of(xml).filter(it => it.name.ends_with("Amount")) {
    (start, end) = (element.source.start, element.source.end)
    named = "{element.source.line}: <{element.name}> "
    expect refusal(xml[..end] + xml[start..]).starts_with(named)

    in_dollars = "<{element.name} currencyID='USD'>{element.text}</{element.name}>"
    expect refusal("{xml[..start]}{in_dollars}{xml[end..]}").starts_with("{named}is in “USD”")
  }
}

test "a total VAT in a second currency stands beside the one in euros, or is in the tax currency" {
  syntax = each(Syntax.all)
  totals = read_invoice(with_foreign_tax(syntax)).totals
  expect totals.tax?.value == 111.20 and totals.foreign_tax?.amount.value == 104.53

  currency = if syntax == :ubl { "<cbc:DocumentCurrencyCode>" } else { "<ram:InvoiceCurrencyCode>" }
  alone = real_xml(syntax)
    .replace(`"EUR">111.20`, `"CHF">104.53`)
    .replace(currency, "<TaxCurrencyCode>CHF</TaxCurrencyCode>{currency}")
  expect read_invoice(alone).totals.tax is none
  expect read_invoice(alone).totals.foreign_tax?.currency == "CHF"
}
