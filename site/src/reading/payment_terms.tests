import ../testing/real_invoice { real_xml }
import ../testing/reports { refusal }
import ../testing/standard_xml { tagged }
import ./reader { read_invoice }

test "an invoice's first due date has to exist" {
  xml = real_xml(each(Syntax.all))
    .replace("2027-02-03", "2027-02-30")
    .replace("20270203", "20270230")
  expect refusal(xml).message.contains("needs a date")
}

test "an empty first due date is refused too, but a later one that can't be read isn't" {
  syntax = each(Syntax.all)
  (date, end) = if syntax == :ubl {
    ("2027-02-03", "</cbc:DueDate>")
  } else {
    ("20270203", "</udt:DateTimeString></ram:DueDateDateTime>")
  }

  expect refusal(real_xml(syntax).replace(date, "")).message.contains("has “”, but needs a date")

  later = tagged(if syntax == :ubl { "DueDate" } else { "DueDateDateTime/DateTimeString" }, "bald")
  sets = read_invoice(real_xml(syntax).replace(end, end + later)).payment_terms
  expect sets.any(terms => terms.due_on == :verbatim("bald"))
}
