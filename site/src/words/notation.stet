// Writes numbers and dates. The page uses German notation, as the office's other invoices do, and
// an English letter uses English notation. Neither depends on the browser's language.
import time
import ../rules/invoice { Noted }
import ../rules/money { Euros, Exact, Fine }

pub table Language | label: Str | code: Literal | point: Str | separator: Str {
  german           | "Deutsch"  | "de"          | ","        | "."
  english          | "English"  | "en"          | "."        | ","
}

const minus = "−"

pub fn amount(value: Euros, language: Language = :german) -> Text {
  respell("{value}", 2, language)
}

pub fn euros(value: Euros, language: Language = :german) -> Text {
  "{amount(value, language: language)} €"
}

pub fn signed(value: Euros) -> Text {
  if value > 0 { "+{amount(value)}" } else { amount(value) }
}

pub fn number(value: Fine, language: Language = :german) -> Text { respell("{value}", 0, language) }

// A price keeps any decimals that it has beyond the cents.
pub fn price(value: Fine, language: Language = :german) -> Text { respell("{value}", 2, language) }

pub fn percent(value: Fine, language: Language = :german) -> Text {
  "{number(value, language: language)}%"
}

pub fn noted_percent(noted: Noted<Fine>, language: Language = :german) -> Text {
  match noted {
    :understood(value) => percent(value, language: language)
    :verbatim(text) => "{text.strip_suffix("%") else text}%"
  }
}

// Shows up to six decimals of the amount in euros, and then "…" if there are more.
pub fn exact(value: Exact) -> Text {
  size = value.numerator.abs()
  (cents, rest) = (size / value.denominator, size % value.denominator * 10_000)
  decimals = Int(cents % 100 * 10_000 + rest / value.denominator)
  digits = "{if value.numerator < 0 { "-" } else { "" }}{cents / 100}.{decimals.zero_pad(6)}"
  if rest % value.denominator == 0 {
    respell(digits, 2, :german)
  } else {
    respell(digits, 6, :german) + "…"
  }
}

pub fn date(day: time.Date, language: Language = :german) -> Text {
  match language {
    :german => "{Int(day.day).zero_pad(2)}.{Int(day.month).zero_pad(2)}.{day.year}"
    :english => "{day}"
  }
}

// Takes a number such as "-1234.500", and drops the zeros at its end down to `least_decimals`.
fn respell(plain: Str, least_decimals: Size, language: Language) -> Text {
  (whole, some(decimals)) =
    (plain.strip_prefix("-") else plain).cut('.') else panic("a Decimal has a point")
  var text: Text = if plain.starts_with("-") { minus } else { "" }
  for at, digit in whole.bytes {
    if at > 0 and (whole.size - at) % 3 == 0 { text += language.separator }
    text.push_char(Char(digit))
  }

  var kept = decimals.size
  while kept > least_decimals and decimals[kept - 1] == '0' { kept -= 1 }
  if kept == 0 { text } else { "{text}{language.point}{decimals[..kept]}" }
}
