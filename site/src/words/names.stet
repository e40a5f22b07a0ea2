// What the figures are called.
import ../rules/figure { Role, Total }
import ../rules/first_basis { basis_as_amount }
import ../rules/invoice { AdjustmentKind, Format, Invoice, Line }
import ./notation { Language }

// `style` is the notation of its numbers, which is German even on the English page.
pub fn english_name(role: Role, invoice: Invoice, style: Language = :german) -> Text {
  match role {
    :line_amount(at) | :line_basis(at, _) | :line_adjustment(at, _) | :line_net(at) =>
      "Line {invoice.lines[at].number} {english_part(role, invoice.lines[at])}"
    :basis(at) => "Basis of {adjustment_name(invoice, at, :english)}"
    :adjustment(at) => adjustment_name(invoice, at, :english)
    :tax_base(rate) => "Base for {notation.percent(rate, language: style)}"
    :tax(rate) => "VAT at {notation.percent(rate, language: style)}"
    :total(total) => total_name(total, :english)
  }
}

pub fn german_name(role: Role, invoice: Invoice) -> Text {
  match role {
    :line_amount(at) | :line_basis(at, _) | :line_adjustment(at, _) | :line_net(at) =>
      "Position {invoice.lines[at].number}, {german_part(role, invoice.lines[at], invoice.format)}"
    :basis(at) => "Grundbetrag für {adjustment_name(invoice, at, :german)}"
    :adjustment(at) => adjustment_name(invoice, at, :german)
    :tax_base(rate) => "Bemessungsgrundlage {notation.percent(rate)}"
    :tax(rate) => "Umsatzsteuer {notation.percent(rate)}"
    :total(total) => total_name(total, :german)
  }
}

fn english_part(role: Role, line: Line) -> Text {
  match role {
    :line_amount(_) => if basis_as_amount(line) is none { "amount" } else { "amount (first basis)" }
    :line_basis(_, step) => "basis of {english_step(line, step)}"
    :line_adjustment(_, step) => english_step(line, step)
    else => "net"
  }
}

fn german_part(role: Role, line: Line, format: Format) -> Text {
  match role {
    :line_amount(_) if basis_as_amount(line) is some(step) =>
      "Grundbetrag für {step_name(line, step, :german)}"
    :line_amount(_) => if format == :own { "Betrag vor Rabatt" } else { "Menge mal Preis" }
    :line_basis(_, step) => "Grundbetrag für {step_name(line, step, :german)}"
    :line_adjustment(_, step) => step_name(line, step, :german)
    else => "Nettobetrag"
  }
}

// What one of a line's discounts and charges is called.
pub fn step_name(line: Line, step: Size, language: Language) -> Text {
  numbered(line.adjustments.map(it => title(it.kind, it.reason, language)), step)
}

// The supplier's own words keep their capitals.
fn english_step(line: Line, step: Size) -> Text {
  name = step_name(line, step, :english)
  if line.adjustments[step].reason.is_empty() { name.lower_ascii() } else { name }
}

fn adjustment_name(invoice: Invoice, at: Size, language: Language) -> Text {
  numbered(invoice.adjustments.map(it => title(it.kind, it.reason, language)), at)
}

// Freight is often split between two rates, so adjustments that share a reason are numbered.
fn numbered(titles: [Text], at: Size) -> Text {
  if titles.count(other => other == titles[at]) == 1 { return titles[at] }
  "{titles[at]} ({titles[..at + 1].count(other => other == titles[at])})"
}

fn title(kind: AdjustmentKind, reason: Str, language: Language) -> Text {
  if reason.is_empty() { kind_name(kind, language) } else { reason }
}

table kind_name(kind: AdjustmentKind, language: Language) -> Str {
  :discount | :english => "Discount"
  :discount | :german  => "Rabatt"
  :charge   | :english => "Charge"
  :charge   | :german  => "Zuschlag"
}

table total_name(total: Total, language: Language) -> Str {
  :lines     | :english => "Sum of lines"
  :lines     | :german  => "Summe der Positionen"
  :discounts | :english => "Sum of discounts"
  :discounts | :german  => "Summe der Nachlässe"
  :charges   | :english => "Sum of charges"
  :charges   | :german  => "Summe der Zuschläge"
  :net       | :english => "Net total"
  :net       | :german  => "Gesamtbetrag netto"
  :tax       | :english => "Total VAT"
  :tax       | :german  => "Umsatzsteuer gesamt"
  :gross     | :english => "Gross total"
  :gross     | :german  => "Gesamtbetrag brutto"
  :prepaid   | :english => "Already paid"
  :prepaid   | :german  => "Anzahlung"
  :rounding  | :english => "Rounding"
  :rounding  | :german  => "Rundungsbetrag"
  :due       | :english => "Amount due"
  :due       | :german  => "Zahlbetrag"
}
