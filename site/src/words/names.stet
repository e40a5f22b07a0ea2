// What the figures are called.
import ../rules/figure { Role, Total }
import ../rules/invoice { AdjustmentKind, Invoice }
import ../rules/money { Percent }
import ./notation { Language }

pub fn english_name(role: Role, invoice: Invoice) -> Text {
  match role {
    :line_amount(at) => "Line {invoice.lines[at].number} amount"
    :line_discount(at) => "Line {invoice.lines[at].number} discount"
    :line_net(at) => "Line {invoice.lines[at].number} net"
    :basis(at) => "Basis of {adjustment_name(invoice, at, :english)}"
    :adjustment(at) => adjustment_name(invoice, at, :english)
    :tax_base(rate) => "Base for {notation.percent(rate, language: :english)}"
    :tax(rate) => "VAT at {notation.percent(rate, language: :english)}"
    :total(total) => total_name(total, :english)
  }
}

pub fn german_name(role: Role, invoice: Invoice) -> Text {
  match role {
    :line_amount(at) => "Position {invoice.lines[at].number}, Betrag vor Rabatt"
    :line_discount(at) => "Position {invoice.lines[at].number}, Rabatt"
    :line_net(at) => "Position {invoice.lines[at].number}, Nettobetrag"
    :basis(at) => "Grundbetrag für {adjustment_name(invoice, at, :german)}"
    :adjustment(at) => adjustment_name(invoice, at, :german)
    :tax_base(rate) => "Bemessungsgrundlage {notation.percent(rate)}"
    :tax(rate) => "Umsatzsteuer {notation.percent(rate)}"
    :total(total) => total_name(total, :german)
  }
}

// The words that come before a basis on the invoice.
pub fn basis_lead(percent: Percent?) -> Text {
  if percent is some(share) { "{notation.percent(share)} of " } else { "Flat sum, on a basis of " }
}

// Freight is often split between two rates, so adjustments that share a reason are numbered.
fn adjustment_name(invoice: Invoice, at: Size, language: Language) -> Text {
  titles = invoice.adjustments.map(it => title(it.kind, it.reason, language))
  if titles.count(other => other == titles[at]) == 1 { return titles[at] }
  "{titles[at]} ({titles[..at + 1].count(other => other == titles[at])})"
}

fn title(kind: AdjustmentKind, reason: Str, language: Language) -> Text {
  if reason.is_empty() { kind_name(kind, language) } else { reason }
}

table kind_name(kind: AdjustmentKind, language: Language) -> Str {
  :discount | :english => "Discount"
  :discount | :german => "Rabatt"
  :charge | :english => "Charge"
  :charge | :german => "Zuschlag"
}

table total_name(total: Total, language: Language) -> Str {
  :lines   | :english => "Sum of lines"
  :lines   | :german  => "Summe der Positionen"
  :discounts | :english => "Sum of discounts"
  :discounts | :german => "Summe der Nachlässe"
  :charges | :english => "Sum of charges"
  :charges | :german => "Summe der Zuschläge"
  :net     | :english => "Net total"
  :net     | :german  => "Gesamtbetrag netto"
  :tax     | :english => "Total VAT"
  :tax     | :german  => "Umsatzsteuer gesamt"
  :gross   | :english => "Gross total"
  :gross   | :german  => "Gesamtbetrag brutto"
  :prepaid | :english => "Already paid"
  :prepaid | :german  => "Anzahlung"
  :rounding | :english => "Rounding"
  :rounding | :german => "Rundungsbetrag"
  :due     | :english => "Amount due"
  :due     | :german  => "Zahlbetrag"
}
