// Reads the page's own simplified format, which samples/format.xml shows.
import ../rules/invoice {
  Adjustment, AdjustmentKind, Invoice, Line, LineAdjustment, Method, Party, PaymentTerms, Quote,
  TaxGroup, Totals,
}
import ../rules/money { Percent }
import ./element { Element }
import ./limits { check_rate_is_new }
import ./values {
  optional_text, percent_in, read_amount, read_date, read_number, read_percent, read_price_base,
  required_text,
}

const invoice_parts: [Str] = [
  "Number", "IssueDate", "DueDate", "Order", "Currency", "Note", "Seller", "Buyer", "Line",
  "Discount", "Charge", "TaxGroup", "Totals",
]

pub fn read_own(root: Element) -> Invoice {
  check_format(root)

  Invoice {
    format: :own,
    number: required_text(root, "Number"),
    issued_on: read_date(root.required("IssueDate")),
    payment_terms: read_due_date(root),
    order: optional_text(root, "Order"),
    notes: [optional_text(root, "Note")].filter(note => not note.is_empty()),
    seller: read_party(root.required("Seller")),
    buyer: read_party(root.required("Buyer")),
    lines: read_lines(root),
    adjustments: read_adjustments(root),
    tax_groups: read_tax_groups(root),
    totals: read_totals(root.required("Totals")),
  }
}

fn check_format(root: Element) {
  if root.name != "Invoice" {
    fail root.problem("is the outermost element, where <Invoice> should be.")
  }

  root.allow_children(invoice_parts)
  root.allow_attributes(names_schema_or_version)
  if root.optional("Currency") is some(currency) and currency.value() != "EUR" {
    fail currency.problem("has to be EUR.")
  }
}

fn names_schema_or_version(attribute: Str) -> Bool {
  (prefix, name) = attribute.cut(':')
  prefix == "xmlns"
    or attribute == "version"
    or name is some("schemaLocation" | "noNamespaceSchemaLocation")
}

fn read_due_date(root: Element) -> List<PaymentTerms> {
  date = root.optional("DueDate") else return []
  [PaymentTerms { due_on: :understood(read_date(date)) }]
}

fn read_party(party: Element) -> Party {
  party.allow(["Name", "Street", "City", "VatId", "Email", "Iban"])
  Party {
    name: required_text(party, "Name"),
    street: optional_text(party, "Street"),
    city: optional_text(party, "City"),
    vat_id: optional_text(party, "VatId"),
    email: optional_text(party, "Email"),
    iban: optional_text(party, "Iban"),
  }
}

fn read_lines(root: Element) -> List<Line> {
  var lines = List<Line>()
  for child in root.children {
    if child.name == "Line" { lines.push(read_line(child, lines.size + 1)) }
  }

  if lines.is_empty() { fail root.problem("has no <Line>.") }
  lines
}

fn read_line(line: Element, number: Int) -> Line {
  line.allow(["Description", "Quantity", "Price", "TaxRate", "Amount", "Discount", "Net"])
  Line {
    number: "{number}",
    description: required_text(line, "Description"),
    quote: read_quote(line),
    rate: read_percent(line.required("TaxRate")),
    amount: line.optional("Discount").map(_ => read_amount(line.required("Amount"))),
    adjustments: read_line_discount(line),
    net: read_amount(line.required("Net")),
  }
}

fn read_quote(parent: Element) -> Quote {
  quantity = parent.required("Quantity")
  price = parent.required("Price")
  Quote {
    quantity: read_number(quantity, ["unit"]),
    unit: quantity.attributes.get("unit") else "",
    price: read_number(price, ["per"]),
    per: read_price_base(price),
  }
}

fn read_line_discount(line: Element) -> List<LineAdjustment> {
  if line.optional("Amount") is some(before) and line.optional("Discount") is none {
    fail before.problem("is the amount before a discount, but its line has no <Discount>.")
  }

  discount = line.optional("Discount") else return []
  method: Method = match discount.attributes.get("percent") {
    some(text) => :percent_of_goods(percent_in(discount, text))
    none => :flat(none)
  }

  [
    LineAdjustment {
      kind: :discount,
      method,
      amount: read_amount(discount, attributes: ["percent"]),
    },
  ]
}

fn read_adjustments(root: Element) -> List<Adjustment> {
  root.children.filter_map(child => match child.name {
    "Discount" => some(read_adjustment(child, :discount))
    "Charge" => some(read_adjustment(child, :charge))
    else => none
  })
}

fn read_adjustment(adjustment: Element, kind: AdjustmentKind) -> Adjustment {
  adjustment.allow(["Reason", "Quantity", "Price", "Percent", "TaxRate", "Amount"])
  Adjustment {
    kind,
    reason: required_text(adjustment, "Reason"),
    method: read_method(adjustment),
    rate: read_percent(adjustment.required("TaxRate")),
    amount: read_amount(adjustment.required("Amount")),
  }
}

fn read_method(adjustment: Element) -> Method {
  is_quoted = adjustment.children.any(child => child.name is "Quantity" | "Price")
  if adjustment.optional("Percent") is some(percent) {
    if is_quoted {
      fail percent.problem("can't stand beside a <Quantity> or a <Price>.")
    }

    return :percent_of_goods(read_percent(percent))
  }

  if is_quoted { :quoted(read_quote(adjustment)) } else { :flat(none) }
}

fn read_tax_groups(root: Element) -> Map<Percent, TaxGroup> {
  var groups = Map<Percent, TaxGroup>()
  for group in root.children {
    if group.name != "TaxGroup" { continue }
    group.allow(["TaxRate", "Base", "Tax"])
    rate = read_percent(group.required("TaxRate"))
    check_rate_is_new(rate, group, groups)
    groups[rate] = TaxGroup {
      base: read_amount(group.required("Base")),
      tax: read_amount(group.required("Tax")),
    }
  }

  groups
}

fn read_totals(totals: Element) -> Totals {
  totals.allow(["Lines", "Net", "Tax", "Gross", "Prepaid", "Due"])
  Totals {
    lines: read_amount(totals.required("Lines")),
    net: read_amount(totals.required("Net")),
    tax: read_amount(totals.required("Tax")),
    gross: read_amount(totals.required("Gross")),
    prepaid: totals.optional("Prepaid").map(prepaid => read_amount(prepaid)),
    due: read_amount(totals.required("Due")),
  }
}
