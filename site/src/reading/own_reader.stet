// Reads the page's own simplified format, which samples/format.xml shows.
import time
import ../rules/formula { PriceBase }
import ../rules/invoice {
  Adjustment, AdjustmentKind, Amount, Invoice, Line, LineAdjustment, Method, Party, PaymentTerms,
  Quote, TaxGroup, Totals,
}
import ../rules/money { Percent }
import ./element { Element }
import ./limits { check_rate_is_new }
import ./values { NumberText }

const invoice_parts: [Str] = [
  "Number", "IssueDate", "DueDate", "Order", "Currency", "Note", "Seller", "Buyer", "Line",
  "Discount", "Charge", "TaxGroup", "Totals",
]

pub fn read_own(root: Element) -> Invoice {
  check_format(root)

  Invoice {
    format: :own,
    number: root.required("Number").leaf().required_value(),
    issued_on: read_date(root.required("IssueDate")),
    payment_terms: read_due_date(root),
    order: text_if_any(root, "Order"),
    notes: [text_if_any(root, "Note")].filter(note => not note.is_empty()),
    seller: read_party(root.required("Seller")),
    buyer: read_party(root.required("Buyer")),
    lines: read_lines(root),
    adjustments: read_adjustments(root),
    tax_groups: read_tax_groups(root),
    totals: read_totals(root.required("Totals")),
  }
}

fn check_format(root: Element) {
  if root.name != "Invoice" {
    fail root.problem("is the outermost element, where <Invoice> should be.")
  }

  root.allow_children(invoice_parts)
  root.allow_attributes(names_schema_or_version)
  if root.optional("Currency") is some(currency) and currency.leaf().value() != "EUR" {
    fail currency.problem("has to be EUR.")
  }
}

fn names_schema_or_version(attribute: Str) -> Bool {
  (prefix, name) = attribute.cut(':')
  prefix == "xmlns"
    or attribute == "version"
    or name is some("schemaLocation" | "noNamespaceSchemaLocation")
}

fn read_due_date(root: Element) -> List<PaymentTerms> {
  date = root.optional("DueDate") else return []
  [PaymentTerms { due_on: :understood(read_date(date)) }]
}

fn read_party(party: Element) -> Party {
  party.allow(["Name", "Street", "City", "VatId", "Email", "Iban"])
  Party {
    name: party.required("Name").leaf().required_value(),
    street: text_if_any(party, "Street"),
    city: text_if_any(party, "City"),
    vat_id: text_if_any(party, "VatId"),
    email: text_if_any(party, "Email"),
    iban: text_if_any(party, "Iban"),
  }
}

fn read_lines(root: Element) -> List<Line> {
  var lines = List<Line>()
  for child in root.children {
    if child.name == "Line" { lines.push(read_line(child, lines.size + 1)) }
  }

  if lines.is_empty() { fail root.problem("has no <Line>.") }
  lines
}

fn read_line(line: Element, number: Int) -> Line {
  line.allow(["Description", "Quantity", "Price", "TaxRate", "Amount", "Discount", "Net"])
  description = line.required("Description").leaf().required_value()
  quote = read_quote(line)
  rate = as_written(line.required("TaxRate")).percent()
  (amount, adjustments) = read_line_discount(line)
  net = as_written(line.required("Net")).amount()
  Line { number: "{number}", description, quote, rate, amount, adjustments, net }
}

fn read_quote(parent: Element) -> Quote {
  quantity = parent.required("Quantity")
  price = parent.required("Price")
  Quote {
    quantity: as_written(quantity, attributes: ["unit"]).number(),
    unit: quantity.attributes.get("unit") else "",
    price: as_written(price, attributes: ["per"]).number(),
    per: read_price_base(price),
  }
}

// A line has both its amount before a discount and that discount, or neither.
fn read_line_discount(line: Element) -> (Amount?, List<LineAdjustment>) {
  discount = line.optional("Discount") else {
    before = line.optional("Amount") else return (none, [])
    fail before.problem("is the amount before a discount, but its line has no <Discount>.")
  }

  before = as_written(line.required("Amount")).amount()
  method: Method = match discount.attributes.get("percent") {
    some(text) => :percent_of_goods(NumberText { element: discount, text }.percent())
    none => :flat(none)
  }

  amount = as_written(discount, attributes: ["percent"]).amount()
  (before, [LineAdjustment { kind: :discount, method, amount }])
}

fn read_adjustments(root: Element) -> List<Adjustment> {
  root.children.filter_map(child => match child.name {
    "Discount" => some(read_adjustment(child, :discount))
    "Charge" => some(read_adjustment(child, :charge))
    else => none
  })
}

fn read_adjustment(adjustment: Element, kind: AdjustmentKind) -> Adjustment {
  adjustment.allow(["Reason", "Quantity", "Price", "Percent", "TaxRate", "Amount"])
  Adjustment {
    kind,
    reason: adjustment.required("Reason").leaf().required_value(),
    method: read_method(adjustment),
    rate: as_written(adjustment.required("TaxRate")).percent(),
    amount: as_written(adjustment.required("Amount")).amount(),
  }
}

fn read_method(adjustment: Element) -> Method {
  is_quoted = adjustment.children.any(child => child.name is "Quantity" | "Price")
  if adjustment.optional("Percent") is some(percent) {
    if is_quoted {
      fail percent.problem("can't stand beside a <Quantity> or a <Price>.")
    }

    return :percent_of_goods(as_written(percent).percent())
  }

  if is_quoted { :quoted(read_quote(adjustment)) } else { :flat(none) }
}

fn read_tax_groups(root: Element) -> Map<Percent, TaxGroup> {
  var groups = Map<Percent, TaxGroup>()
  for group in root.children {
    if group.name != "TaxGroup" { continue }
    group.allow(["TaxRate", "Base", "Tax"])
    rate = as_written(group.required("TaxRate")).percent()
    check_rate_is_new(rate, group, groups)
    groups[rate] = TaxGroup {
      base: as_written(group.required("Base")).amount(),
      tax: as_written(group.required("Tax")).amount(),
    }
  }

  groups
}

fn read_totals(totals: Element) -> Totals {
  totals.allow(["Lines", "Net", "Tax", "Gross", "Prepaid", "Due"])
  Totals {
    lines: as_written(totals.required("Lines")).amount(),
    net: as_written(totals.required("Net")).amount(),
    tax: as_written(totals.required("Tax")).amount(),
    gross: as_written(totals.required("Gross")).amount(),
    prepaid: totals.optional("Prepaid").map(prepaid => as_written(prepaid).amount()),
    due: as_written(totals.required("Due")).amount(),
  }
}

fn as_written(element: Element, attributes: [Str] = []) -> NumberText {
  NumberText { element, text: element.leaf(attributes: attributes).value() }
}

fn read_price_base(price: Element) -> PriceBase {
  text = price.attributes.get("per") else return 1
  if text.trim().to_int() is some(number) and PriceBase.of(number) is some(base) { return base }

  fail price.problem("is per “{text}”, but that has to be a whole number such as 100.")
}

fn read_date(element: Element) -> time.Date {
  text = element.leaf().value()
  time.Date.parse(text)
    else fail element.problem("has “{text}”, but needs a date such as 2026-12-31.")
}

// Returns an empty text if there's no such child.
fn text_if_any(parent: Element, name: Str) -> Text { parent.optional(name)?.leaf().value() else "" }
