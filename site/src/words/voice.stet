// Whose words they are. That settles their language, and apart from it the notation of the numbers.
import ./notation { Notation, page_notation }

pub table Language | label: Str | code: Literal {
  german           | "Deutsch"  | "de"
  english          | "English"  | "en"
}

pub table Voice  | language: Language | notation: Notation {
  page           | :english           | page_notation
  german_letter  | :german            | :german
  english_letter | :english           | :english
}

pub table letter_voice(language: Language) -> Voice {
  :german  => :german_letter
  :english => :english_letter
}

// This is the only place that chooses a language, so each phrase stands beside its translation.
pub fn Voice.pick(self, german: Str, english: Str) -> Text {
  match @language {
    :german => german
    :english => english
  }
}
