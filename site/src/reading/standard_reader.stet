// Reads an XRechnung, or the XML of a ZUGFeRD invoice.
import ../rules/invoice {
  Adjustment, AdjustmentKind, Invoice, Line, Party, Quote, TaxGroup, Totals,
}
import ../rules/money { Percent }
import ./element { Problem }
import ./leftovers { refuse_leftovers }
import ./standard_values { amount_of, date_of, number_of, percent_of, price_base_of, truth_of }
import ./syntax { Field, Node }

const credit_note_type = "381"

// What isn't subject to VAT has no rate.
const untaxed_category = "O"

pub fn read_standard(root: Node) -> Invoice {
  check_kind(root)
  lines = root.all(:line).map(line => read_line(line))
  if lines.is_empty() {
    fail Problem {
      message: "This invoice has no lines, so there's nothing to check its totals by.",
    }
  }

  invoice = Invoice {
    number: root.required_text(:number),
    issued_on: date_of(root.required(:issued_on)),
    due_on: root.all(:due_on).first().map(date => date_of(date)),
    order: "",
    note: "",
    seller: read_party(root.required(:seller)),
    buyer: read_party(root.required(:buyer)),
    lines,
    adjustments: root.all(:adjustment).map(adjustment => read_adjustment(adjustment)),
    tax_groups: read_tax_groups(root),
    totals: read_totals(root),
  }

  refuse_leftovers(root.element, invoice)
  invoice
}

fn check_kind(root: Node) {
  if root.element.name == "CreditNote" or root.texts(:type_code).has(credit_note_type) {
    fail Problem { message: "This is a credit note. The page checks only invoices." }
  }

  currency = root.required(:currency)
  if currency.value() != "EUR" {
    fail currency.element.problem(
      "has “{currency.value()}”, but the page checks only invoices in euros."
    )
  }
}

fn read_party(party: Node) -> Party {
  names = party.texts(:legal_name) + party.texts(:trading_name)
  name = names.first() else fail party.lacks(:legal_name)
  Party { name, street: "", city: "", vat_id: "", email: "", iban: "" }
}

fn read_line(line: Node) -> Line {
  quantity = line.required(:quantity)
  Line {
    number: line.required_text(:line_number),
    description: line.required_text(:item_name),
    quote: Quote {
      quantity: number_of(quantity),
      unit: unit_name(quantity.attribute("unitCode")),
      price: number_of(line.required(:price)),
      per: line.optional(:price_base).map(base => price_base_of(base)) else 1,
    },
    rate: read_rate(line.required(:line_category)),
    discount: none,
    net: amount_of(line.required(:line_net)),
  }
}

fn unit_name(code: Str) -> Text {
  match code {
    "H87" | "C62" => "pcs"
    "KGM" => "kg"
    "MTR" => "m"
    "HUR" => "h"
    else => code
  }
}

fn read_rate(category: Node) -> Percent {
  if category.text(:category_code) == untaxed_category { return 0 }
  percent_of(category.required(:rate))
}

fn read_adjustment(adjustment: Node) -> Adjustment {
  Adjustment {
    kind: read_kind(adjustment),
    reason: adjustment.text(:reason),
    basis: :flat,
    rate: read_rate(adjustment.required(:category)),
    amount: amount_of(adjustment.required(:amount)),
  }
}

fn read_kind(adjustment: Node) -> AdjustmentKind {
  if truth_of(adjustment.required(:is_charge)) { :charge } else { :discount }
}

fn read_tax_groups(root: Node) -> Map<Percent, TaxGroup> {
  var groups = Map<Percent, TaxGroup>()
  for group in root.all(:tax_group) {
    rate = read_rate(group.required(:group_category))
    if groups.has(rate) {
      fail group.element.problem("repeats a rate. Each rate has one group, for its combined base.")
    }

    groups[rate] = TaxGroup {
      base: amount_of(group.required(:base)),
      tax: amount_of(group.required(:tax)),
    }
  }

  groups
}

fn read_totals(root: Node) -> Totals {
  totals = root.required(:totals)
  Totals {
    lines: amount_of(totals.required(:total_lines)),
    net: amount_of(totals.required(:total_net)),
    tax: amount_of(root.required(:total_tax)),
    gross: amount_of(totals.required(:total_gross)),
    prepaid: totals.optional(:prepaid).map(prepaid => amount_of(prepaid)),
    due: amount_of(totals.required(:due)),
  }
}
