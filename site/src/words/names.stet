// What the figures are called.
import ../rules/figure { Role, Total }
import ../rules/first_basis { basis_as_amount }
import ../rules/invoice { AdjustmentKind, Format, Invoice, Line }
import ./voice { Voice }

pub fn figure_name(role: Role, invoice: Invoice, voice: Voice) -> Text {
  lines = invoice.lines
  match role {
    :line_amount(at) => on_line(lines[at], amount_part(lines[at], invoice.format, voice), voice)
    :line_basis(at, place) => {
      name = adjustment_part(lines[at], place, voice)
      on_line(lines[at], voice.pick("Grundbetrag für {name}", "basis of {name}"), voice)
    }
    :line_adjustment(at, place) =>
      on_line(lines[at], adjustment_part(lines[at], place, voice), voice)
    :line_net(at) => on_line(lines[at], voice.pick("Nettobetrag", "net"), voice)
    :basis(at) => {
      name = adjustment_name(invoice, at, voice)
      voice.pick("Grundbetrag für {name}", "Basis of {name}")
    }
    :adjustment(at) => adjustment_name(invoice, at, voice)
    :tax_base(rate) =>
      "{voice.pick("Bemessungsgrundlage", "Base for")} {voice.notation.percent(rate)}"
    :tax(rate) => "{voice.pick("Umsatzsteuer", "VAT at")} {voice.notation.percent(rate)}"
    :total(total) => total_name(total, voice)
  }
}

fn on_line(line: Line, part: Str, voice: Voice) -> Text {
  voice.pick("Position {line.number}, {part}", "Line {line.number} {part}")
}

fn amount_part(line: Line, format: Format, voice: Voice) -> Text {
  if basis_as_amount(line) is some(place) {
    return voice.pick(
      "Grundbetrag für {adjustment_part(line, place, voice)}",
      "amount (first basis)",
    )
  }

  match format {
    :own => voice.pick("Betrag vor Rabatt", "amount")
    :standard => voice.pick("Menge mal Preis", "amount")
  }
}

// After a line's number, only German and the supplier's own words keep their capitals.
fn adjustment_part(line: Line, place: Size, voice: Voice) -> Text {
  name = line_adjustment_name(line, place, voice)
  if line.adjustments[place].reason.is_empty() {
    voice.pick(name, name.lower_ascii())
  } else {
    name
  }
}

pub fn line_adjustment_name(line: Line, place: Size, voice: Voice) -> Text {
  numbered(line.adjustments.map(it => title(it.kind, it.reason, voice)), place)
}

fn adjustment_name(invoice: Invoice, at: Size, voice: Voice) -> Text {
  numbered(invoice.adjustments.map(it => title(it.kind, it.reason, voice)), at)
}

// Freight is often split between two rates, so adjustments that share a reason are numbered.
fn numbered(titles: [Text], at: Size) -> Text {
  if titles.count(other => other == titles[at]) == 1 { return titles[at] }
  "{titles[at]} ({titles[..at + 1].count(other => other == titles[at])})"
}

fn title(kind: AdjustmentKind, reason: Str, voice: Voice) -> Text {
  if not reason.is_empty() { return reason }
  match kind {
    :discount => voice.pick("Rabatt", "Discount")
    :charge => voice.pick("Zuschlag", "Charge")
  }
}

fn total_name(total: Total, voice: Voice) -> Text {
  match total {
    :lines => voice.pick("Summe der Positionen", "Sum of lines")
    :discounts => voice.pick("Summe der Nachlässe", "Sum of discounts")
    :charges => voice.pick("Summe der Zuschläge", "Sum of charges")
    :net => voice.pick("Gesamtbetrag netto", "Net total")
    :tax => voice.pick("Umsatzsteuer gesamt", "Total VAT")
    :gross => voice.pick("Gesamtbetrag brutto", "Gross total")
    :prepaid => voice.pick("Anzahlung", "Already paid")
    :rounding => voice.pick("Rundungsbetrag", "Rounding")
    :due => voice.pick("Zahlbetrag", "Amount due")
  }
}
