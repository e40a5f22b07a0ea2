// Writes the model supplier's bill as XML, and notes where it puts each number.
import ../rules/figure { Role, Source }
import ../rules/report { Report }
import ../testing/own_supplier { Bill, Extra, Item, Ledger, Offer, Rate, Share }
import ./reports { report_of }

// What stands between two tags. The remark has wide characters, and elements that aren't there.
pub table Spacing | text: Str {
  tight           | ""
  flush           | "\n"
  indented        | "\n  "
  remarked        | "\n<!-- Größe: <Net>1 €</Net>\n <Tax/> -->\n\t"
}

pub data Style { spacing: Spacing = :tight, has_totals_first: Bool = false }

pub data Printout {
  xml: Text = "",
  amounts: Map<Role, Source> = Map(),
  // These are kept under the figure that they go into.
  quantities: Map<Role, Source> = Map(),
  prices: Map<Role, Source> = Map(),
}

type Printer {
  ledger: Ledger,
  spacing: Spacing,
  out: Printout = Printout {},
  open_tags: List<Text> = [],
}

pub fn report_on(bill: Bill) -> Report { report_of(print(bill).xml) }

pub fn print(bill: Bill, style: Style = Style {}) -> Printout {
  var printer = Printer { ledger: bill.printed, spacing: style.spacing }
  printer.open("Invoice")
  printer.heading()
  if style.has_totals_first { printer.totals() }
  for at, item in bill.order.items { printer.line(at, item) }
  for at, extra in bill.order.extras { printer.extra(at, extra) }
  for rate in bill.order.rates() {
    if not bill.left_out.has(:tax_base(rate.percent())) { printer.group(rate) }
  }

  if not style.has_totals_first { printer.totals() }
  printer.close()
  printer.out
}

fn Printer.heading(edit self) {
  @leaf("Number", "T-1")
  @leaf("IssueDate", "2026-12-01")
  for party in ["Seller", "Buyer"] {
    @open(party)
    @leaf("Name", party)
    @close()
  }
}

fn Printer.line(edit self, at: Size, item: Item) {
  @open("Line")
  @leaf("Description", "Part")
  @offer(if item.discount is none { :line_net(at) } else { :line_amount(at) }, item.offer)
  @rate(item.rate)
  percent = if item.discount is some(:share(share)) { " percent='{share_text(share)}'" } else { "" }
  @amount(:line_amount(at), "Amount")
  @amount(:line_adjustment(at, 0), "Discount", attribute: percent)
  @amount(:line_net(at), "Net")
  @close()
}

fn Printer.extra(edit self, at: Size, extra: Extra) {
  @open(if extra.is_discount { "Discount" } else { "Charge" })
  @leaf("Reason", "Extra")
  match extra.method {
    :flat(_) => {}
    :share(share) => @leaf("Percent", share_text(share))
    :offer(offer) => @offer(:adjustment(at), offer)
  }

  @rate(extra.rate)
  @amount(:adjustment(at), "Amount")
  @close()
}

fn Printer.group(edit self, rate: Rate) {
  @open("TaxGroup")
  @rate(rate)
  @amount(:tax_base(rate.percent()), "Base")
  @amount(:tax(rate.percent()), "Tax")
  @close()
}

fn Printer.totals(edit self) {
  @open("Totals")
  @amount(:total(:lines), "Lines")
  @amount(:total(:prepaid), "Prepaid")
  @amount(:total(:net), "Net")
  @amount(:total(:tax), "Tax")
  @amount(:total(:gross), "Gross")
  @amount(:total(:due), "Due")
  @close()
}

fn Printer.offer(edit self, role: Role, offer: Offer) {
  quantity = @leaf("Quantity", decimal(offer.quantity.digits, offer.quantity.places))
  per = " per='{offer.per.units}'"
  price = @leaf("Price", decimal(offer.price.digits, offer.price.places), attribute: per)
  @out.quantities[role] = quantity
  @out.prices[role] = price
}

fn Printer.rate(edit self, rate: Rate) { @leaf("TaxRate", decimal(rate.tenths, 1)) }

// Writes nothing if the bill has no such figure.
fn Printer.amount(edit self, role: Role, tag: Str, attribute: Str = "") {
  cents = @ledger.get(role) else return
  source = @leaf(tag, decimal(cents, 2), attribute: attribute)
  @out.amounts[role] = source
}

fn Printer.leaf(edit self, tag: Str, text: Str, attribute: Str = "") -> ignorable Source {
  @out.xml += @spacing.text
  (start, line) = (@out.xml.size, @out.xml.bytes.count(byte => byte == '\n') + 1)
  @out.xml += "<{tag}{attribute}>{text}</{tag}>"
  Source { path: "/{@open_tags.join("/")}/{tag}", line, start, end: @out.xml.size }
}

fn Printer.open(edit self, tag: Str) {
  @out.xml += "{@spacing.text}<{tag}>"
  @open_tags.push(tag)
}

fn Printer.close(edit self) {
  tag = @open_tags.pop() else panic("no element is open")
  @out.xml += "{@spacing.text}</{tag}>"
}

fn share_text(share: Share) -> Text { decimal(share.wrapped_digits(), share.places) }

fn decimal(digits: Int, places: Int) -> Text {
  if places == 0 { return "{digits}" }
  (size, scale) = (digits.abs(), 10.pow(places))
  "{if digits < 0 { "-" } else { "" }}{size / scale}.{(size % scale).zero_pad(places)}"
}
