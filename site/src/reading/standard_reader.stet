// Reads an XRechnung, or the XML of a ZUGFeRD invoice.
import ../rules/formula { PriceBase }
import ../rules/invoice {
  Adjustment, AdjustmentKind, Amount, ForeignTax, Invoice, Line, LineAdjustment, ListPrice, Method,
  Party, PriceChange, Quote, TaxGroup, Totals,
}
import ../rules/money { Percent }
import ./element { Element, Problem }
import ./leftovers { foreign_currency, refuse_leftovers }
import ./limits { check_rate_is_new }
import ./payment_terms { read_payment_terms }
import ./standard_values { noted_number, price_base_of, required_date, truth_of, unpadded }
import ./syntax { Field, Syntax }

const most_on_a_line = 20

const credit_note_types: [Str] = [
  "81", "83", "261", "262", "296", "308", "381", "396", "420", "458", "532",
]

// What isn't subject to VAT has no rate.
const untaxed_category = "O"

pub fn read_standard(root: Element, syntax: Syntax) -> Invoice {
  Reader { syntax }.read_invoice(root)
}

type Reader { syntax: Syntax }

fn Reader.path(self, field: Field) -> Str { @syntax.path(field) }

fn Reader.read_invoice(self, root: Element) -> Invoice {
  @check_kind(root)
  @refuse_sub_lines(root)
  lines = root.all(@path(:line)).map(line => @read_line(line))
  if lines.is_empty() {
    fail Problem {
      message: "This invoice has no lines, so there's nothing to check its totals by.",
    }
  }

  invoice = Invoice {
    format: :standard,
    number: root.required(@path(:number)).required_value(),
    issued_on: required_date(root.required(@path(:issued_on)), @syntax),
    payment_terms: read_payment_terms(root, @syntax),
    delivered_on: root.all(@path(:delivered_on)).first().map(date => required_date(date, @syntax)),
    order: root.first_text(@path(:order)),
    notes: root.texts(@path(:note)).map(note => without_subject_code(note)),
    attachment_names: root.all(@path(:document)).filter_map(document => @attachment_name(document)),
    seller: @read_party(root.required(@path(:seller)), root.texts(@path(:iban))),
    buyer: @read_party(root.required(@path(:buyer)), []),
    payee_name: @read_payee_name(root),
    lines,
    adjustments: root.all(@path(:adjustment)).map(adjustment => @read_adjustment(adjustment)),
    tax_groups: @read_tax_groups(root),
    totals: @read_totals(root),
  }

  refuse_leftovers(root, invoice)
  invoice
}

fn Reader.check_kind(self, root: Element) {
  has_credit_type = root.texts(@path(:type_code)).any(code => credit_note_types.has(code))
  if root.name == "CreditNote" or has_credit_type {
    fail Problem { message: "This is a credit note. The page checks only invoices." }
  }

  currency = root.required(@path(:currency))
  if currency.value() != "EUR" {
    fail currency.problem("has “{currency.value()}”, but the page checks only invoices in euros.")
  }
}

// Such lines don't all go into the totals. UBL has an element of its own for a sub-line, whose
// amounts are left over, and so refused.
fn Reader.refuse_sub_lines(self, root: Element) {
  for heading in root.all(@path(:line)).flat_map(line => line.all(@path(:line_heading))) {
    for element in heading.children {
      value = element.text.trim()
      if element.name == "ParentLineID"
          or (element.name == "LineStatusReasonCode" and value != "DETAIL") {
        fail element.problem(
          "has “{value}”. The page can't check sub-lines, groups or lines that are only for information. Counting them could blame an honest supplier."
        )
      }
    }
  }
}

// UBL has no element for a note's subject, and puts a code such as #AAI# before the text.
fn without_subject_code(note: Str) -> Text {
  if note.bytes is ['#', 'A'..='Z', 'A'..='Z', 'A'..='Z', '#', ..] {
    note[5..].trim()
  } else {
    note
  }
}

// Returns none for a mere reference, such as a project's number.
fn Reader.attachment_name(self, document: Element) -> Text? {
  files = document.all(@path(:embedded))
  if files.is_empty() and document.all(@path(:link)).is_empty() { return none }
  names = files.map(file => file.attribute("filename")).filter(name => not name.is_empty())
  (names + document.texts(@path(:document_id))).first()
}

fn Reader.read_party(self, party: Element, ibans: [Text]) -> Party {
  names = party.texts(@path(:legal_name)) + party.texts(@path(:trading_name))
  abroad =
    party.texts(@path(:country)).filter(country => country != "DE").map(country => "({country})")
  mailboxes = party.all(@path(:endpoint)).filter(endpoint => endpoint.attribute("schemeID") == "EM")
  streets = [Field.street, :street_2, :street_3].flat_map(field => party.texts(@path(field)))
  for_vat = party.all(@path(:registration)).first_where(it => @is_for_vat(it))
  Party {
    name: names.first() else fail party.lacks(@path(:legal_name)),
    street: streets.join(", "),
    city: (party.texts(@path(:postcode)) + party.texts(@path(:city)) + abroad).join(" "),
    vat_id: for_vat?.first_text(@path(:tax_id)) else "",
    email: (party.texts(@path(:email)) + mailboxes.map(mailbox => mailbox.value())).first() else "",
    iban: ibans.join(", "),
  }
}

// Some programs name a payee as they would a seller.
fn Reader.read_payee_name(self, root: Element) -> Text {
  root.all(@path(:payee))
      .flat_map(payee => payee.texts(@path(:payee_name)) + payee.texts(@path(:legal_name)))
      .first()
    else ""
}

// A party may give its tax number as well.
fn Reader.is_for_vat(self, registration: Element) -> Bool {
  registration.all(@path(:tax_scheme)).any(scheme => match @syntax {
    :ubl => scheme.value() == "VAT"
    :cii => scheme.attribute("schemeID") == "VA"
  })
}

fn Reader.read_line(self, line: Element) -> Line {
  quantity = line.required(@path(:quantity))
  per = line.optional(@path(:price_base)).map(base => price_base_of(base)) else 1
  Line {
    number: line.required(@path(:line_number)).required_value(),
    description: line.required(@path(:item_name)).required_value(),
    notes: line.texts(@path(:line_note)),
    quote: Quote {
      quantity: unpadded(quantity).number(),
      unit: unit_name(quantity.attribute("unitCode")),
      price: unpadded(line.required(@path(:price))).number(),
      per,
    },
    list_price: @read_list_price(line, per),
    rate: @read_rate(line.required(@path(:line_category))),
    adjustments: @read_line_adjustments(line),
    net: @required_amount(line, :line_net),
  }
}

fn Reader.read_list_price(self, line: Element, net_per: PriceBase) -> ListPrice? {
  price = line.optional(@path(:list_price)).map(it => unpadded(it).number())
  change = line.all(@path(:price_change)).first().map(it => PriceChange {
    kind: @read_kind(it),
    amount: unpadded(it.required(@path(:amount))).number(),
  })

  if price is none and change is none { return none }
  ListPrice {
    price,
    per: line.optional(@path(:list_base)).map(base => price_base_of(base)) else net_per,
    change,
  }
}

fn Reader.read_line_adjustments(self, line: Element) -> List<LineAdjustment> {
  adjustments = line.all(@path(:line_adjustment))
  if adjustments.size > most_on_a_line {
    fail line.problem("has more than {most_on_a_line} discounts and charges.")
  }

  adjustments.map(adjustment => LineAdjustment {
    kind: @read_kind(adjustment),
    reason: adjustment.first_text(@path(:reason)),
    method: @read_method(adjustment),
    amount: @required_amount(adjustment, :amount),
  })
}

fn unit_name(code: Str) -> Text {
  match code {
    "H87" | "C62" => "pcs"
    "KGM" => "kg"
    "MTR" => "m"
    "HUR" => "h"
    else => code
  }
}

fn Reader.read_rate(self, category: Element) -> Percent {
  if category.first_text(@path(:category_code)) == untaxed_category { return 0 }
  unpadded(category.required(@path(:rate))).percent()
}

fn Reader.read_adjustment(self, adjustment: Element) -> Adjustment {
  Adjustment {
    kind: @read_kind(adjustment),
    reason: adjustment.first_text(@path(:reason)),
    method: @read_method(adjustment),
    rate: @read_rate(adjustment.required(@path(:category))),
    amount: @required_amount(adjustment, :amount),
  }
}

fn Reader.read_method(self, adjustment: Element) -> Method {
  basis = adjustment.optional(@path(:basis)) else {
    bare = adjustment.filled(@path(:percent)).first() else return :flat(none)
    return :bare_percent(noted_number(bare))
  }

  percent = adjustment.optional(@path(:percent)) else return :flat(unpadded(basis).amount())
  :percent_of_basis(unpadded(percent).percent(), unpadded(basis).amount())
}

fn Reader.read_kind(self, adjustment: Element) -> AdjustmentKind {
  if truth_of(adjustment.required(@path(:is_charge))) { :charge } else { :discount }
}

fn Reader.read_tax_groups(self, root: Element) -> Map<Percent, TaxGroup> {
  var groups = Map<Percent, TaxGroup>()
  for group in root.all(@path(:tax_group)) {
    category = group.required(@path(:group_category))
    rate = @read_rate(category)
    check_rate_is_new(rate, group, groups)
    reasons = category.texts(@path(:exemption)) + category.texts(@path(:exemption_code))
    groups[rate] = TaxGroup {
      base: @required_amount(group, :base),
      tax: @required_amount(group, :tax),
      exemption_reason: reasons.first() else "",
    }
  }

  groups
}

fn Reader.read_totals(self, root: Element) -> Totals {
  totals = root.required(@path(:totals))
  (tax, foreign_tax) = @read_total_taxes(root)
  Totals {
    lines: @required_amount(totals, :total_lines),
    discounts: @optional_amount(totals, :discounts),
    charges: @optional_amount(totals, :charges),
    net: @required_amount(totals, :total_net),
    tax,
    foreign_tax,
    gross: @required_amount(totals, :total_gross),
    prepaid: @optional_amount(totals, :prepaid),
    rounding: @optional_amount(totals, :rounding),
    due: @required_amount(totals, :due),
  }
}

// A total VAT that isn't in euros is in a second currency if it stands beside one that is, or if
// the invoice names that currency for its tax. Any that isn't taken here is left over, and so
// refused.
fn Reader.read_total_taxes(self, root: Element) -> (Amount?, ForeignTax?) {
  stated = root.all(@path(:total_tax))
  in_euros = stated.first_where(it => foreign_currency(it) is none)
  var foreign: ForeignTax? = none
  for total in stated {
    currency = foreign_currency(total) else continue
    if foreign is none
        and (in_euros is not none or root.texts(@path(:tax_currency)).has(currency)) {
      foreign = ForeignTax { currency, amount: unpadded(total).amount() }
    }
  }

  (in_euros.map(total => unpadded(total).amount()), foreign)
}

fn Reader.required_amount(self, parent: Element, field: Field) -> Amount {
  unpadded(parent.required(@path(field))).amount()
}

fn Reader.optional_amount(self, parent: Element, field: Field) -> Amount? {
  unpadded(try parent.optional(@path(field))).amount()
}
