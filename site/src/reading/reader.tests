import ../testing/own_invoices { changed_sample }
import ../testing/reports { refusal }

test "UBL is told by its namespace, and a schema's name is let through" {
  ubl = `<Invoice xmlns="urn:oasis:names:specification:ubl:schema:xsd:Invoice-2">`
  expect refusal(changed_sample("<Invoice>", ubl)).message
    == "<Invoice> has no <DocumentCurrencyCode>."
  expect read_invoice(
    changed_sample("<Invoice>", `<Invoice xmlns="urn:sample" version="1">`)
  ) succeeds

  schema = `xmlns:xsi="urn:xsi" xsi:schemaLocation="a b" xsi:noNamespaceSchemaLocation="c.xsd"`
  expect read_invoice(changed_sample("<Invoice>", "<Invoice {schema}>")) succeeds
}

test "a file that's full of namespaces is read without stalling" {
  namespaces = List.filled_by(110_000, at => " xmlns:n{at}=''").join("")
  expect read_invoice(changed_sample("<Invoice>", "<Invoice{namespaces}>")) succeeds
}
