// What the figures are called.
import ../rules/figure { Role, Total }
import ../rules/invoice { Invoice }
import ./notation { Language }

pub fn english_name(role: Role, invoice: Invoice) -> Text {
  match role {
    :line_amount(at) => "Line {at + 1} amount"
    :line_discount(at) => "Line {at + 1} discount"
    :line_net(at) => "Line {at + 1} net"
    :adjustment(at) => adjustment_name(invoice, at)
    :tax_base(rate) => "Base for {notation.percent(rate, language: :english)}"
    :tax(rate) => "VAT at {notation.percent(rate, language: :english)}"
    :total(total) => total_name(total, :english)
  }
}

pub fn german_name(role: Role, invoice: Invoice) -> Text {
  match role {
    :line_amount(at) => "Position {at + 1}, Betrag vor Rabatt"
    :line_discount(at) => "Position {at + 1}, Rabatt"
    :line_net(at) => "Position {at + 1}, Nettobetrag"
    :adjustment(at) => adjustment_name(invoice, at)
    :tax_base(rate) => "Bemessungsgrundlage {notation.percent(rate)}"
    :tax(rate) => "Umsatzsteuer {notation.percent(rate)}"
    :total(total) => total_name(total, :german)
  }
}

// Freight is often split between two rates, so adjustments that share a reason are numbered.
fn adjustment_name(invoice: Invoice, at: Size) -> Text {
  reason = invoice.adjustments[at].reason
  if invoice.adjustments.count(other => other.reason == reason) == 1 { return reason }
  "{reason} ({invoice.adjustments[..at + 1].count(other => other.reason == reason)})"
}

table total_name(total: Total, language: Language) -> Str {
  :lines   | :english => "Sum of lines"
  :lines   | :german  => "Summe der Positionen"
  :net     | :english => "Net total"
  :net     | :german  => "Gesamtbetrag netto"
  :tax     | :english => "Total VAT"
  :tax     | :german  => "Umsatzsteuer gesamt"
  :gross   | :english => "Gross total"
  :gross   | :german  => "Gesamtbetrag brutto"
  :prepaid | :english => "Already paid"
  :prepaid | :german  => "Anzahlung"
  :due     | :english => "Amount due"
  :due     | :german  => "Zahlbetrag"
}
