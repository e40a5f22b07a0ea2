// Likely causes, in words. They're guesses, and are worded as such.
import ../rules/cause { Cause }
import ../rules/invoice { Invoice }
import ./names { english_name, german_name }
import ./notation { Language, percent }

pub fn english_cause(cause: Cause, invoice: Invoice, style: Language = :german) -> Text {
  match cause {
    :group_missing => "The invoice has items at this rate, but no tax group for it."
    :other_price_base(quoted, used) =>
      "The price is quoted {per(quoted)}, but seems to have been charged {per(used)}."
    :unit_price_rounded =>
      "The price of one unit seems to have been rounded to cents before it was multiplied."
    :tax_by_item =>
      "VAT seems to have been rounded item by item, and not once on the rate's combined base."
    :other_percent(agreed, used) => "The stated figure matches {percent(used, language: style)} instead of {percent(agreed, language: style)}."
    :left_out(part) => "“{english_name(part, invoice, style: style)}” seems to have been left out."
    :counted_twice(part) =>
      "“{english_name(part, invoice, style: style)}” seems to have been counted twice."
    :wrong_sign(part) => "“{english_name(part, invoice, style: style)}” seems to have been counted with the wrong sign."
    :misrounded => "It seems to have been rounded the wrong way."
    :point_moved => "The decimal point seems to have slipped."
    :digits_swapped => "Two digits seem to have been swapped."
  }
}

fn per(units: Int) -> Text {
  if units == 1 { "per unit" } else { "per {units}" }
}

pub fn german_cause(cause: Cause, invoice: Invoice) -> Text {
  match cause {
    :group_missing =>
      "Die Rechnung enthält Posten zu diesem Steuersatz, weist ihn aber nicht gesondert aus."
    :other_price_base(quoted, used) =>
      "Der Preis gilt {german_per(quoted)}, wurde aber offenbar {german_per(used)} berechnet."
    :unit_price_rounded =>
      "Offenbar wurde der Einzelpreis vor dem Multiplizieren auf Cent gerundet."
    :tax_by_item =>
      "Offenbar wurde die Steuer je Posten gerundet statt einmal auf die Summe je Steuersatz."
    :other_percent(agreed, used) =>
      "Der ausgewiesene Betrag entspricht {percent(used)} statt {percent(agreed)}."
    :left_out(part) => "„{german_name(part, invoice)}“ wurde offenbar nicht berücksichtigt."
    :counted_twice(part) => "„{german_name(part, invoice)}“ wurde offenbar doppelt berücksichtigt."
    :wrong_sign(part) =>
      "„{german_name(part, invoice)}“ wurde offenbar mit falschem Vorzeichen berücksichtigt."
    :misrounded => "Offenbar wurde nicht kaufmännisch gerundet."
    :point_moved => "Offenbar ist das Komma verrutscht."
    :digits_swapped => "Offenbar handelt es sich um einen Zahlendreher."
  }
}

fn german_per(units: Int) -> Text {
  if units == 1 { "je Einheit" } else { "je {units} Einheiten" }
}
