// Likely causes, in words. They're guesses, and are worded as such.
import ../rules/cause { Cause }
import ../rules/figure { Role }
import ../rules/invoice { Invoice }
import ./names { figure_name }
import ./voice { Voice }

pub fn cause_in_words(cause: Cause, invoice: Invoice, voice: Voice) -> Text {
  match cause {
    :group_missing => voice.pick(
      "Die Rechnung enthält Posten zu diesem Steuersatz, weist ihn aber nicht gesondert aus.",
      "The invoice has items at this rate, but no tax group for it.",
    )
    :other_price_base(quoted, used) => {
      (right, wrong) = (per(quoted, voice), per(used, voice))
      voice.pick(
        "Der Preis gilt {right}, wurde aber offenbar {wrong} berechnet.",
        "The price is quoted {right}, but seems to have been charged {wrong}.",
      )
    }
    :unit_price_rounded => voice.pick(
      "Offenbar wurde der Einzelpreis vor dem Multiplizieren auf Cent gerundet.",
      "The price of one unit seems to have been rounded to cents before it was multiplied.",
    )
    :tax_by_item => voice.pick(
      "Offenbar wurde die Steuer je Posten gerundet statt einmal auf die Summe je Steuersatz.",
      "VAT seems to have been rounded item by item, and not once on the rate's combined base.",
    )
    :other_percent(agreed, used) => {
      (right, wrong) = (voice.notation.percent(agreed), voice.notation.percent(used))
      voice.pick(
        "Der ausgewiesene Betrag entspricht {wrong} statt {right}.",
        "The stated figure matches {wrong} instead of {right}.",
      )
    }
    :left_out(part) => miscounted(part, voice.pick("nicht", "left out"), invoice, voice)
    :counted_twice(part) => miscounted(part, voice.pick("doppelt", "counted twice"), invoice, voice)
    :wrong_sign(part) => {
      how = voice.pick("mit falschem Vorzeichen", "counted with the wrong sign")
      miscounted(part, how, invoice, voice)
    }
    :misrounded => voice.pick(
      "Offenbar wurde nicht kaufmännisch gerundet.",
      "It seems to have been rounded the wrong way.",
    )
    :point_moved =>
      voice.pick("Offenbar ist das Komma verrutscht.", "The decimal point seems to have slipped.")
    :digits_swapped => voice.pick(
      "Offenbar handelt es sich um einen Zahlendreher.",
      "Two digits seem to have been swapped.",
    )
  }
}

fn per(units: Int, voice: Voice) -> Text {
  if units == 1 {
    voice.pick("je Einheit", "per unit")
  } else {
    voice.pick("je {units} Einheiten", "per {units}")
  }
}

fn miscounted(part: Role, how: Str, invoice: Invoice, voice: Voice) -> Text {
  name = figure_name(part, invoice, voice)
  voice.pick("„{name}“ wurde offenbar {how} berücksichtigt.", "“{name}” seems to have been {how}.")
}
