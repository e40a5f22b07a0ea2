// Reads an XRechnung, or the XML of a ZUGFeRD invoice.
import ../rules/formula { PriceBase }
import ../rules/invoice {
  Adjustment, AdjustmentKind, Amount, ForeignTax, Invoice, Line, LineAdjustment, ListPrice, Method,
  Party, PaymentTerms, PriceChange, Quote, Skonto, TaxGroup, Totals,
}
import ../rules/money { Percent }
import ./element { Problem }
import ./leftovers { foreign_currency, refuse_leftovers }
import ./limits { check_rate_is_new }
import ./standard_values { date_of, noted_date, noted_number, price_base_of, truth_of, unpadded }
import ./syntax { Field, Node }

const most_on_a_line = 20

const credit_note_types: [Str] = [
  "81", "83", "261", "262", "296", "308", "381", "396", "420", "458", "532",
]

// What isn't subject to VAT has no rate.
const untaxed_category = "O"

pub fn read_standard(root: Node) -> Invoice {
  check_kind(root)
  if root.syntax == :cii { refuse_sub_lines(root) }
  lines = root.all(:line).map(line => read_line(line))
  if lines.is_empty() {
    fail Problem {
      message: "This invoice has no lines, so there's nothing to check its totals by.",
    }
  }

  invoice = Invoice {
    format: :standard,
    number: root.required_text(:number),
    issued_on: date_of(root.required(:issued_on)),
    payment_terms: read_payment_terms(root),
    delivered_on: root.all(:delivered_on).first().map(date => date_of(date)),
    order: root.text(:order),
    notes: root.texts(:note).map(note => without_subject_code(note)),
    attachment_names: root.all(:document).filter_map(document => attachment_name(document)),
    seller: read_party(root.required(:seller), root.texts(:iban)),
    buyer: read_party(root.required(:buyer), []),
    payee_name: read_payee_name(root),
    lines,
    adjustments: root.all(:adjustment).map(adjustment => read_adjustment(adjustment)),
    tax_groups: read_tax_groups(root),
    totals: read_totals(root),
  }

  refuse_leftovers(root.element, invoice)
  invoice
}

fn check_kind(root: Node) {
  has_credit_type = root.texts(:type_code).any(code => credit_note_types.has(code))
  if root.element.name == "CreditNote" or has_credit_type {
    fail Problem { message: "This is a credit note. The page checks only invoices." }
  }

  currency = root.required(:currency)
  if currency.value() != "EUR" {
    fail currency.element.problem(
      "has “{currency.value()}”, but the page checks only invoices in euros."
    )
  }
}

// Such lines don't all go into the totals. UBL has an element of its own for a sub-line, whose
// amounts are left over, and so refused.
fn refuse_sub_lines(root: Node) {
  for heading in root.all(:line).flat_map(line => line.all(:line_heading)) {
    for element in heading.element.children {
      value = element.text.trim()
      if element.name == "ParentLineID"
          or (element.name == "LineStatusReasonCode" and value != "DETAIL") {
        fail element.problem(
          "has “{value}”. The page can't check sub-lines, groups or lines that are only for information. Counting them could blame an honest supplier."
        )
      }
    }
  }
}

// In UBL, the due date usually stands apart from the terms, and before them.
fn read_payment_terms(root: Node) -> List<PaymentTerms> {
  if root.all(:due_on).first() is some(first) { _ = date_of(first) }  // That one has to be a date.

  sets = root.all(:payment_terms).flat_map(terms => read_terms(terms))
  if root.syntax == :ubl { dates_alone(root.filled(:due_on)) + sets } else { sets }
}

// A set should have one date at most. Any more stand after it, so that none is dropped.
fn read_terms(terms: Node) -> List<PaymentTerms> {
  dates = terms.filled(:terms_due_on)
  set = PaymentTerms {
    texts: terms.texts(:terms_text),
    skontos: terms.all(:skonto).filter_map(skonto => read_skonto(skonto)),
    due_on: dates.first().map(date => noted_date(date)),
  }

  if dates.size > 1 { [set] + dates_alone(dates[1..]) } else { [set] }
}

fn dates_alone(dates: [Node]) -> List<PaymentTerms> {
  dates.map(date => PaymentTerms { due_on: noted_date(date) })
}

// In UBL, only a percentage shows that the terms offer Skonto.
fn read_skonto(skonto: Node) -> Skonto? {
  (percent, period) =
    (skonto.filled(:skonto_percent).first(), skonto.filled(:skonto_period).first())
  if percent is none and (period is none or skonto.syntax == :ubl) { return none }
  Skonto {
    percent: percent.map(it => noted_number(it)),
    period: period.map(it => noted_number(it)),
    unit: period?.attribute("unitCode") else "",
  }
}

// UBL has no element for a note's subject, and puts a code such as #AAI# before the text.
fn without_subject_code(note: Str) -> Text {
  if note.bytes is ['#', 'A'..='Z', 'A'..='Z', 'A'..='Z', '#', ..] {
    note[5..].trim()
  } else {
    note
  }
}

// Returns none for a mere reference, such as a project's number.
fn attachment_name(document: Node) -> Text? {
  files = document.all(:embedded)
  if files.is_empty() and document.all(:link).is_empty() { return none }
  names = files.map(file => file.attribute("filename")).filter(name => not name.is_empty())
  (names + document.texts(:document_id)).first()
}

fn read_party(party: Node, ibans: [Text]) -> Party {
  names = party.texts(:legal_name) + party.texts(:trading_name)
  abroad = party.texts(:country).filter(country => country != "DE").map(country => "({country})")
  mailboxes = party.all(:endpoint).filter(endpoint => endpoint.attribute("schemeID") == "EM")
  Party {
    name: names.first() else fail party.lacks(:legal_name),
    street: (party.texts(:street) + party.texts(:street_2) + party.texts(:street_3)).join(", "),
    city: (party.texts(:postcode) + party.texts(:city) + abroad).join(" "),
    vat_id: party.all(:registration).first_where(is_for_vat)?.text(:tax_id) else "",
    email: (party.texts(:email) + mailboxes.map(mailbox => mailbox.value())).first() else "",
    iban: ibans.join(", "),
  }
}

// Some programs name a payee as they would a seller.
fn read_payee_name(root: Node) -> Text {
  root.all(:payee).flat_map(payee => payee.texts(:payee_name) + payee.texts(:legal_name)).first()
    else ""
}

// A party may give its tax number as well.
fn is_for_vat(registration: Node) -> Bool {
  registration.all(:tax_scheme).any(scheme => match scheme.syntax {
    :ubl => scheme.value() == "VAT"
    :cii => scheme.attribute("schemeID") == "VA"
  })
}

fn read_line(line: Node) -> Line {
  quantity = line.required(:quantity)
  per = line.optional(:price_base).map(base => price_base_of(base)) else 1
  Line {
    number: line.required_text(:line_number),
    description: line.required_text(:item_name),
    notes: line.texts(:line_note),
    quote: Quote {
      quantity: unpadded(quantity).number(),
      unit: unit_name(quantity.attribute("unitCode")),
      price: unpadded(line.required(:price)).number(),
      per,
    },
    list_price: read_list_price(line, per),
    rate: read_rate(line.required(:line_category)),
    adjustments: read_line_adjustments(line),
    net: unpadded(line.required(:line_net)).amount(),
  }
}

fn read_list_price(line: Node, net_per: PriceBase) -> ListPrice? {
  price = line.optional(:list_price).map(it => unpadded(it).number())
  change = line.all(:price_change)
    .first()
    .map(it => PriceChange { kind: read_kind(it), amount: unpadded(it.required(:amount)).number() })
  if price is none and change is none { return none }
  ListPrice {
    price,
    per: line.optional(:list_base).map(base => price_base_of(base)) else net_per,
    change,
  }
}

fn read_line_adjustments(line: Node) -> List<LineAdjustment> {
  adjustments = line.all(:line_adjustment)
  if adjustments.size > most_on_a_line {
    fail line.element.problem("has more than {most_on_a_line} discounts and charges.")
  }

  adjustments.map(adjustment => LineAdjustment {
    kind: read_kind(adjustment),
    reason: adjustment.text(:reason),
    method: read_method(adjustment),
    amount: unpadded(adjustment.required(:amount)).amount(),
  })
}

fn unit_name(code: Str) -> Text {
  match code {
    "H87" | "C62" => "pcs"
    "KGM" => "kg"
    "MTR" => "m"
    "HUR" => "h"
    else => code
  }
}

fn read_rate(category: Node) -> Percent {
  if category.text(:category_code) == untaxed_category { return 0 }
  unpadded(category.required(:rate)).percent()
}

fn read_adjustment(adjustment: Node) -> Adjustment {
  Adjustment {
    kind: read_kind(adjustment),
    reason: adjustment.text(:reason),
    method: read_method(adjustment),
    rate: read_rate(adjustment.required(:category)),
    amount: unpadded(adjustment.required(:amount)).amount(),
  }
}

fn read_method(adjustment: Node) -> Method {
  basis = adjustment.optional(:basis) else {
    bare = adjustment.filled(:percent).first() else return :flat(none)
    return :bare_percent(noted_number(bare))
  }

  percent = adjustment.optional(:percent) else return :flat(unpadded(basis).amount())
  :percent_of_basis(unpadded(percent).percent(), unpadded(basis).amount())
}

fn read_kind(adjustment: Node) -> AdjustmentKind {
  if truth_of(adjustment.required(:is_charge)) { :charge } else { :discount }
}

fn read_tax_groups(root: Node) -> Map<Percent, TaxGroup> {
  var groups = Map<Percent, TaxGroup>()
  for group in root.all(:tax_group) {
    category = group.required(:group_category)
    rate = read_rate(category)
    check_rate_is_new(rate, group.element, groups)
    groups[rate] = TaxGroup {
      base: unpadded(group.required(:base)).amount(),
      tax: unpadded(group.required(:tax)).amount(),
      exemption_reason: (category.texts(:exemption) + category.texts(:exemption_code)).first()
        else "",
    }
  }

  groups
}

fn read_totals(root: Node) -> Totals {
  totals = root.required(:totals)
  (tax, foreign_tax) = read_total_taxes(root)
  Totals {
    lines: unpadded(totals.required(:total_lines)).amount(),
    discounts: optional_amount(totals, :discounts),
    charges: optional_amount(totals, :charges),
    net: unpadded(totals.required(:total_net)).amount(),
    tax,
    foreign_tax,
    gross: unpadded(totals.required(:total_gross)).amount(),
    prepaid: optional_amount(totals, :prepaid),
    rounding: optional_amount(totals, :rounding),
    due: unpadded(totals.required(:due)).amount(),
  }
}

// A total VAT that isn't in euros is in a second currency if it stands beside one that is, or if
// the invoice names that currency for its tax. Any that isn't taken here is left over, and so
// refused.
fn read_total_taxes(root: Node) -> (Amount?, ForeignTax?) {
  stated = root.all(:total_tax)
  in_euros = stated.first_where(it => foreign_currency(it.element) is none)
  var foreign: ForeignTax? = none
  for total in stated {
    currency = foreign_currency(total.element) else continue
    if foreign is none and (in_euros is not none or root.texts(:tax_currency).has(currency)) {
      foreign = ForeignTax { currency, amount: unpadded(total).amount() }
    }
  }

  (in_euros.map(total => unpadded(total).amount()), foreign)
}

fn optional_amount(parent: Node, field: Field) -> Amount? {
  unpadded(try parent.optional(field)).amount()
}
