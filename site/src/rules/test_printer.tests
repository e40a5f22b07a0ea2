// Writes the model supplier's bill as XML.
import ../reading/reader { read_invoice }
import ./figure { Role }
import ./report { Report }
import ./test_supplier { Bill, Extra, Item, Ledger, Offer, Rate, Share }

type Printer { amounts: Ledger, xml: Text = "", open_tags: List<Text> = [] }

pub fn report_on(bill: Bill) -> Report { Report(read_invoice(print(bill))) }

pub fn print(bill: Bill) -> Text {
  var printer = Printer { amounts: bill.printed }
  printer.open("Invoice")
  printer.heading()
  for at, item in bill.order.items { printer.line(at, item) }
  for at, extra in bill.order.extras { printer.extra(at, extra) }
  for rate in bill.order.rates() { printer.group(rate) }
  printer.totals()
  printer.close()
  printer.xml
}

fn Printer.heading(edit self) {
  @leaf("Number", "T-1")
  @leaf("IssueDate", "2026-12-01")
  for party in ["Seller", "Buyer"] {
    @open(party)
    @leaf("Name", party)
    @close()
  }
}

fn Printer.line(edit self, at: Size, item: Item) {
  @open("Line")
  @leaf("Description", "Part")
  @offer(item.offer)
  @rate(item.rate)
  percent = if item.discount is some(:share(share)) { " percent='{share_text(share)}'" } else { "" }
  @amount(:line_amount(at), "Amount")
  @amount(:line_discount(at), "Discount", attribute: percent)
  @amount(:line_net(at), "Net")
  @close()
}

fn Printer.extra(edit self, at: Size, extra: Extra) {
  @open(if extra.is_discount { "Discount" } else { "Charge" })
  @leaf("Reason", "Extra")
  match extra.terms {
    :flat(_) => {}
    :share(share) => @leaf("Percent", share_text(share))
    :offer(offer) => @offer(offer)
  }

  @rate(extra.rate)
  @amount(:adjustment(at), "Amount")
  @close()
}

fn Printer.group(edit self, rate: Rate) {
  @open("TaxGroup")
  @rate(rate)
  @amount(:tax_base(rate.percent()), "Base")
  @amount(:tax(rate.percent()), "Tax")
  @close()
}

fn Printer.totals(edit self) {
  @open("Totals")
  @amount(:total(:lines), "Lines")
  @amount(:total(:prepaid), "Prepaid")
  @amount(:total(:net), "Net")
  @amount(:total(:tax), "Tax")
  @amount(:total(:gross), "Gross")
  @amount(:total(:due), "Due")
  @close()
}

fn Printer.offer(edit self, offer: Offer) {
  @leaf("Quantity", decimal(offer.quantity.digits, offer.quantity.places))
  @leaf(
    "Price",
    decimal(offer.price.digits, offer.price.places),
    attribute: " per='{offer.per.units}'",
  )
}

fn Printer.rate(edit self, rate: Rate) { @leaf("TaxRate", decimal(rate.tenths, 1)) }

// Writes nothing if the bill has no such figure.
fn Printer.amount(edit self, role: Role, tag: Str, attribute: Str = "") {
  cents = @amounts.get(role) else return
  @leaf(tag, decimal(cents, 2), attribute: attribute)
}

fn Printer.leaf(edit self, tag: Str, text: Str, attribute: Str = "") {
  @xml += "<{tag}{attribute}>{text}</{tag}>"
}

fn Printer.open(edit self, tag: Str) {
  @xml += "<{tag}>"
  @open_tags.push(tag)
}

fn Printer.close(edit self) {
  tag = @open_tags.pop() else panic("no element is open")
  @xml += "</{tag}>"
}

fn share_text(share: Share) -> Text { decimal(share.wrapped_digits(), share.places) }

fn decimal(digits: Int, places: Int) -> Text {
  if places == 0 { return "{digits}" }
  (size, scale) = (digits.abs(), 10.pow(places))
  "{if digits < 0 { "-" } else { "" }}{size / scale}.{(size % scale).zero_pad(places)}"
}
