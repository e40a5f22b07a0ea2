// Says what's kept of an unchecked discount or charge, and why.
import ../rules/footing { Kept }
import ./voice { Voice }

pub fn kept_in_words(kept: Kept, voice: Voice) -> Text {
  match kept {
    :sum(amount, percent) => {
      (sum, share) = (voice.notation.euros(amount), voice.notation.noted_percent(percent))
      voice.pick(
        "Den Betrag von {sum} haben wir wie ausgewiesen übernommen, da zu {share} kein Grundbetrag angegeben ist.",
        "Its sum of {sum} is kept as stated, since its {share} has no basis.",
      )
    }
    :basis(amount) => {
      basis = voice.notation.euros(amount)
      voice.pick(
        "Den Grundbetrag von {basis} haben wir wie ausgewiesen übernommen, da er sich nicht aus der übrigen Rechnung ergibt.",
        "Its basis of {basis} is kept as stated, since it follows from nothing else on the invoice.",
      )
    }
  }
}
