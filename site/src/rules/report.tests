// A model supplier writes invoices with its own arithmetic, and slips where it's told to. It shares
// no calculation with the page, which has to find just those slips.
import ../reading/reader { read_invoice }
import ./audit { Verdict }
import ./money { Fine }
import ./test_xml { invoice_xml }

table Rate | percent: Int {
  standard | 19
  reduced  | 7
  exempt   | 0
}

table Per  | units: Int {
  one      | 1
  hundred  | 100
  thousand | 1000
}

type Tenths = Int where -500 <= it <= 50_000
type Thousandths = Int where 0 <= it <= 999_999
type Share = Int where 0 <= it <= 100
type Slip = Int where -999 <= it <= 999

data Item { quantity: Tenths, price: Thousandths, per: Per, rate: Rate, discount: Share? }
type Extra = freight(Item) | rebate(Share, Rate) | fee(u16, Rate)

data Order { first: Item, others: List<Item>, extras: List<Extra>, prepaid: u16 }
  where others.size <= 5 and extras.size <= 3

type Supplier {
  // How many cents to add at which step.
  slips: List<(u8, Slip)>,
  written: Map<Role, Int> = Map(),
  slipped: List<Role> = [],
  line_sums: Map<Rate, Int> = Map(),
  bases: Map<Rate, Int> = Map(),
  xml: Text = "",
}

fn rounded(numerator: Int, denominator: Int) -> Int {
  size = (numerator.abs() + denominator / 2) / denominator
  if numerator < 0 { -size } else { size }
}

fn Supplier.write(edit self, role: Role, tag: Str, cents: Int, attribute: Str = "") -> Int {
  slip = @slips.sum(((step, size)) => if step % 32 == @written.size { size } else { 0 })
  if slip != 0 { @slipped.push(role) }
  @written[role] = cents + slip
  @xml += "<{tag}{attribute}>{Euros.units(cents + slip)}</{tag}>"
  cents + slip
}

fn Supplier.quote(edit self, item: Item) -> Int {
  @xml += "<Quantity>{Euros.units(item.quantity * 10)}</Quantity><TaxRate>{item.rate.percent}</TaxRate>"
  @xml += "<Price per='{item.per.units}'>{item.price / 1000}.{(item.price % 1000).zero_pad(3)}</Price>"
  rounded(item.quantity * item.price, item.per.units * 100)
}

fn Supplier.write_line(edit self, at: Size, item: Item) {
  @xml += "<Line><Description>Part</Description>"
  var cents = @quote(item)
  if item.discount is some(percent) {
    cents = @write(:line_amount(at), "Amount", cents)
    cents -= @write(
      :line_discount(at),
      "Discount",
      rounded(cents * percent, 100),
      attribute: " percent='{percent}'",
    )
  }

  net = @write(:line_net(at), "Net", cents)
  @line_sums.get_or_insert(item.rate, 0) += net
  @xml += "</Line>"
}

// Returns what it adds to the net total.
fn Supplier.write_extra(edit self, at: Size, extra: Extra) -> Int {
  tag = if extra is :rebate(_, _) { "Discount" } else { "Charge" }
  @xml += "<{tag}><Reason>Extra</Reason>"
  (taxed_at, cents) = match extra {
    :freight(item) => {
      price = @quote(item)
      (item.rate, @write(:adjustment(at), "Amount", price))
    }
    :rebate(percent, rate) => {
      @xml += "<Percent>{percent}</Percent><TaxRate>{rate.percent}</TaxRate>"
      rebate = rounded((@line_sums.get(rate) else 0) * percent, 100)
      (rate, -@write(:adjustment(at), "Amount", rebate))
    }
    :fee(fee, rate) => {
      @xml += "<TaxRate>{rate.percent}</TaxRate><Amount>{Euros.units(fee)}</Amount>"
      (rate, Int(fee))
    }
  }

  @xml += "</{tag}>"
  @bases.get_or_insert(taxed_at, 0) += cents
  cents
}

fn Supplier.write_taxes(edit self) -> Int {
  var total = 0
  for rate, cents in copy @bases {
    @xml += "<TaxGroup><TaxRate>{rate.percent}</TaxRate>"
    base = @write(:tax_base(Fine(rate.percent)), "Base", cents)
    total += @write(:tax(Fine(rate.percent)), "Tax", rounded(base * rate.percent, 100))
    @xml += "</TaxGroup>"
  }

  total
}

fn bill(order: Order, slips: [(u8, Slip)]) -> Supplier {
  var supplier = Supplier { slips }
  for at, item in [order.first] + order.others { supplier.write_line(at, item) }

  // The sum of the lines is worked out now, though it's printed among the totals.
  body = replace(edit supplier.xml, "")
  lines = supplier.write(:total(:lines), "Lines", supplier.line_sums.values().sum())
  lines_xml = replace(edit supplier.xml, body)
  if supplier.line_sums.size == 1 { supplier.line_sums[order.first.rate] = lines }
  supplier.bases = supplier.line_sums

  var net = lines
  for at, extra in order.extras { net += supplier.write_extra(at, extra) }
  var tax = supplier.write_taxes()

  supplier.xml += "<Totals>{lines_xml}<Prepaid>{Euros.units(order.prepaid)}</Prepaid>"
  net = supplier.write(:total(:net), "Net", net)
  tax = supplier.write(:total(:tax), "Tax", tax)
  gross = supplier.write(:total(:gross), "Gross", net + tax)
  _ = supplier.write(:total(:due), "Due", gross - order.prepaid)
  supplier.xml = invoice_xml("{supplier.xml}</Totals>")
  supplier
}

test "every figure is recomputed as a careful supplier would have written it" (
  order: Order,
  slips: List<(u8, Slip)>,
) {
  report = Report(read_invoice(bill(order, slips).xml))
  for role, cents in bill(order, []).written { expect report.entry(role).correct.units == cents }
}

test "the mistakes are the supplier's slips, and no others" (
  order: Order,
  slips: List<(u8, Slip)>,
) {
  (careless, careful) = (bill(order, slips), bill(order, []))
  report = Report(read_invoice(careless.xml))
  bases = careless.written.map((role, cents) => if role is :tax_base(_) { cents } else { 0 }).sum()
  for role, cents in careless.written {
    // A slip that exactly undoes the one before it can't be told from a misprint of that figure.
    undone = report.entry(role).misprint
    undone_role = undone.map(term => report.entry_at(term.figure).figure.role)
    expect undone is none or careless.slipped.any(slipped => slipped == undone_role)

    // By chance, a slip may also leave a figure right, or make the net total the sum of the bases.
    is_own = careless.slipped.has(role)
      and undone is none
      and not (role == :total(:net) and cents == bases)
    expected: Verdict = if cents == careful.written.get(role) {
      :right
    } else if is_own {
      :mistake
    } else {
      :carried
    }

    expect report.entry(role).verdict == expected
  }
}

test "the mistakes' shares add up to each figure's whole difference" (
  order: Order,
  slips: List<(u8, Slip)>,
) {
  report = Report(read_invoice(bill(order, slips).xml))
  for at, entry in report.audit.entries {
    expect report.traces.sum(trace => trace.shares.get(at) else 0) == entry.difference()
  }
}

test "mistyping the gross total adds just one mistake" (order: Order, slips: List<(u8, Slip)>) {
  supplier = bill(order, slips)
  if supplier.slipped.any(role => role is :total(:gross | :due)) { return }

  before = Report(read_invoice(supplier.xml))
  gross = before.entry(:total(:gross)).stated()
  after = Report(read_invoice(supplier.xml.replace("<Gross>{gross}", "<Gross>{gross + 1_000_000}")))
  expect after.traces.size == before.traces.size + 1
}
