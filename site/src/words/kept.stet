// Says what's kept of an unchecked discount or charge, and why.
import ../rules/footing { Kept }
import ./notation { Language, euros, noted_percent }

pub fn english_kept(kept: Kept, style: Language = :german) -> Text {
  match kept {
    :sum(amount, percent) => "Its sum of {euros(amount, language: style)} is kept as stated, since its {noted_percent(percent, language: style)} has no basis."
    :basis(amount) => "Its basis of {euros(amount, language: style)} is kept as stated, since it follows from nothing else on the invoice."
  }
}

pub fn german_kept(kept: Kept) -> Text {
  match kept {
    :sum(amount, percent) => "Den Betrag von {euros(amount)} haben wir wie ausgewiesen übernommen, da zu {noted_percent(percent)} kein Grundbetrag angegeben ist."
    :basis(amount) => "Den Grundbetrag von {euros(amount)} haben wir wie ausgewiesen übernommen, da er sich nicht aus der übrigen Rechnung ergibt."
  }
}
