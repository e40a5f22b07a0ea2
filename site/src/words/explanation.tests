import ../rules/figure { Role }
import ../samples { Sample }
import ../testing/own_invoices { net_from_lines_xml }
import ../testing/reports { report_of }

fn explanation(xml: Str, role: Role) -> Text {
  report = report_of(xml)
  explain(report, report.entry(role))
}

test "a second mistake is kept apart from what it inherits" {
  expect explanation(Sample.two_mistakes.xml, :tax_base(19))
    == "“Freight” seems to have been left out. It would be 3.979,51 € without this slip, and the rest comes from an earlier mistake."
}

test "a carried figure says which way it's off" {
  expect explanation(Sample.two_mistakes.xml, :tax(19)).contains("It's 19,00 € too low only")
  expect explanation(Sample.two_mistakes.xml, :total(:net)).contains("It's 85,71 € too high only")

  mistyped = Sample.per_hundred.xml.replace("2288.69", "9999.99")
  expect explanation(mistyped, :total(:gross)).contains("the misprint in “Net total”")
}

test "a right subtotal that's skipped isn't called a misprint" {
  expect explanation(net_from_lines_xml(), :total(:net))
    == "This is worked out correctly, with “Sum of lines” taken afresh from the stated figures before it. It's 10,00 € too high only because of an earlier mistake."
}

test "a right figure says how far it could be checked" {
  expect explanation(Sample.misprint.xml, :adjustment(0)).starts_with("Nothing on the invoice")
  expect explanation(Sample.misprint.xml, :total(:lines)).ends_with("wasn't carried here.")
  expect explanation(Sample.misprint.xml, :total(:due))
    == "This is just what the calculation gives."
}
