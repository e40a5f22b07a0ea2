import ../rules/report { Report }
import ../testing/real_invoice { parent, status, with_marks }
import ../testing/reports { refusal, report_of }
import ../testing/standard_invoices { simple_invoice }
import ../testing/standard_printer { print_standard }
import ../testing/standard_supplier { Order, bill }
import ../testing/standard_xml { Category, TestAdjustment, TestGroup, TestInvoice }
import ../words/names { figure_name }
import ./reader { read_invoice }
import ./syntax { Syntax }

fn changed(original: Str, replacement: Str) -> Text {
  xml = simple_invoice().xml(each(Syntax.all))
  expect xml.contains(original)
  xml.replace(original, replacement)
}

test "a plain invoice is read, and adds up" {
  invoice = read_invoice(simple_invoice().xml(each(Syntax.all)))
  expect invoice.number == "T-1" and "{invoice.issued_on}" == "2026-12-01"
  expect invoice.seller.name == "Seller" and invoice.buyer.name == "Buyer"
  expect figure_name(:line_net(0), invoice, :page) == "Line 10 net"
  expect figure_name(:adjustment(0), invoice, :page) == "Charge"
  expect figure_name(:adjustment(0), invoice, :german_letter) == "Zuschlag"
  report = Report(invoice)
  expect report.traces.is_empty() and report.entry(:total(:due)).correct == 166.60
}

test "the usual units get their names, and others keep their codes" {
  (code, name) =
    each(("H87", "pcs"), ("C62", "pcs"), ("KGM", "kg"), ("MTR", "m"), ("HUR", "h"), ("TNE", "TNE"))
  expect read_invoice(changed("H87", code)).lines[0].quote.unit == name
}

test "zeros at the end of the decimals don't count against a limit, and other digits do" {
  zeros = "0".repeat(each(0, 1, 5, 50))
  xml = simple_invoice().xml(each(Syntax.all))
  for (number, finest) in [
    ("125.00", "125.01"), ("25.00", "25.000001"), ("500", "500.000001"), ("100", "100."),
  ] {
    expect read_invoice(xml.replace(">{number}<", ">{finest}{zeros}<")) succeeds
    expect refusal(xml.replace(">{number}<", ">{finest}1{zeros}<")).message
      .contains("has “{finest}1")
  }

  line =
    read_invoice(xml.replace(">500<", ">500.{zeros}<").replace(">19<", ">19.{zeros}<")).lines[0]
  expect line.quote.quantity.value == 500 and line.rate == 19
}

test "a base quantity is a whole number from 1 up" {
  expect refusal(changed(">100<", ">{each("0", "-100", "0.5")}<")).message
    .ends_with("needs a whole number such as 100.")
}

test "a date may have a time zone in UBL, and has to exist" {
  ubl = simple_invoice().xml(:ubl)
  dated = read_invoice(ubl.replace("2026-12-01", "2026-12-01{each("Z", "+01:00", "-05:00")}"))
  expect "{dated.issued_on}" == "2026-12-01"
  expect refusal(ubl.replace("2026-12-01", each("2026-02-30", "2026-12-011", "2026-12-0ä"))).message
    .contains("needs a date")
  expect refusal(
    simple_invoice().xml(:cii).replace("20261201", each("20260230", "202612", "202ä612"))
  ).message.contains("needs a date")
}

test "a charge may be marked by 1, and a discount by 0, but not by anything else" {
  xml = simple_invoice().xml(each(Syntax.all))
  expect read_invoice(xml.replace("true", "1")).adjustments[0].kind == :charge
  expect read_invoice(xml.replace("true", "0")).adjustments[0].kind == :discount
  expect refusal(xml.replace("true", "ja")).message.ends_with("needs true or false.")
}

test "category O counts as 0%, and any other needs its rate" {
  syntax = each(Syntax.all)
  var invoice = simple_invoice()
  invoice.lines[0].category = Category { code: "O", rate: each("", "0") }
  expect read_invoice(invoice.xml(syntax)).lines[0].rate == 0
  invoice.lines[0].category = Category { rate: "" }
  expect refusal(invoice.xml(syntax)).message.contains("Percent>.")
}

test "a credit note, an invoice without lines and two groups at one rate are refused" {
  syntax = each(Syntax.all)
  credit_note = simple_invoice().xml(:ubl).replace("Invoice", "CreditNote")
  expect refusal(credit_note).message == "This is a credit note. The page checks only invoices."
  expect refusal(TestInvoice { ..simple_invoice(), lines: [], total_lines: "" }.xml(syntax)).message
    .starts_with("This invoice has no lines")

  groups = ["E", "O"].map(code => TestGroup {
    category: Category { code, rate: "0" },
    base: "0",
    tax: "0",
  })

  expect refusal(TestInvoice { ..simple_invoice(), groups }.xml(syntax)).message
    .contains("repeats a rate")
}

test "a line may have 20 discounts and charges, but no more" {
  syntax = each(Syntax.all)
  var invoice = simple_invoice()
  invoice.lines[0].adjustments = List.filled(20, TestAdjustment { amount: "1" })
  expect read_invoice(invoice.xml(syntax)) succeeds
  invoice.lines[0].adjustments.push(TestAdjustment { is_charge: true, amount: "1" })
  expect refusal(invoice.xml(syntax)).message.ends_with("has more than 20 discounts and charges.")
}

// What a CII line may say of its place on the invoice.
table Marking | xml: Str                  | counts: Bool {
  detail      | status("DETAIL")          | true
  spaced      | status(" DETAIL ")        | true
  group       | status("GROUP")           | false
  information | status("INFORMATION")     | false
  unknown     | status("detail")          | false
  no_status   | "<LineStatusReasonCode/>" | false
  child       | parent("10")              | false
  orphan      | parent("DETAIL")          | false
  no_parent   | "<ParentLineID/>"         | false
}

test "a CII invoice is read just when each line counts, and else refused at the first that may not" (
  order: Order,
  markings: List<(u8, Marking)>,
  lacks_prices: Bool,
) {
  sent = bill(order)
  var xml = print_standard(sent, :cii), first: Marking? = none
  for at in 0..order.items.size {
    own = markings.filter(((line, _)) => line % 6 == at).map(((_, marking)) => marking)
    xml = with_marks(xml, "{10 * (at + 1)}", own.map(marking => "\n{marking.xml}").join(""))
    if first is none { first = own.first_where(marking => not marking.counts) }
  }

  if first is some(marking) {
    // A group often has no price, but that isn't the reason to give.
    if lacks_prices { xml = xml.replace("NetPriceProductTradePrice", "Other") }
    problem = refusal(xml)
    expect problem.line
      == xml.lines().find_where(it => it.starts_with(marking.xml)).map(at => at + 1)
    expect problem.message.starts_with(marking.xml.replace("/", "").cut('>').0)
    return
  }

  expect report_of(xml).entry(:total(:due)).correct.units == sent.printed[:total(:due)]
}
