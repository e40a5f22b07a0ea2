// Writes numbers and dates. Nothing here depends on the browser's language.
import time
import ../rules/invoice { Noted }
import ../rules/money { Euros, Exact, Fine }

pub table Notation | point: Str | separator: Str {
  german           | ","        | "."
  english          | "."        | ","
}

// The page is in English, but writes its numbers as the office's other invoices do.
pub const page_notation = Notation.german

const minus = "−"

pub fn Notation.amount(self, value: Euros) -> Text { @respell("{value}", 2) }

pub fn Notation.euros(self, value: Euros) -> Text { "{@amount(value)} €" }

pub fn Notation.signed(self, value: Euros) -> Text {
  if value > 0 { "+{@amount(value)}" } else { @amount(value) }
}

pub fn Notation.number(self, value: Fine) -> Text { @respell("{value}", 0) }

// A price keeps any decimals that it has beyond the cents.
pub fn Notation.price(self, value: Fine) -> Text { @respell("{value}", 2) }

pub fn Notation.percent(self, value: Fine) -> Text { "{@number(value)}%" }

pub fn Notation.noted_percent(self, noted: Noted<Fine>) -> Text {
  match noted {
    :understood(value) => @percent(value)
    :verbatim(text) => "{text.strip_suffix("%") else text}%"
  }
}

// Shows up to six decimals of the amount in euros, and then "…" if there are more.
pub fn Notation.exact(self, value: Exact) -> Text {
  size = value.numerator.abs()
  (cents, rest) = (size / value.denominator, size % value.denominator * 10_000)
  decimals = Int(cents % 100 * 10_000 + rest / value.denominator)
  digits = "{if value.numerator < 0 { "-" } else { "" }}{cents / 100}.{decimals.zero_pad(6)}"
  if rest % value.denominator == 0 { @respell(digits, 2) } else { @respell(digits, 6) + "…" }
}

pub fn Notation.date(self, day: time.Date) -> Text {
  match self {
    :german => "{Int(day.day).zero_pad(2)}.{Int(day.month).zero_pad(2)}.{day.year}"
    :english => "{day}"
  }
}

// Takes a number such as "-1234.500", and drops the zeros at its end down to `least_decimals`.
fn Notation.respell(self, plain: Str, least_decimals: Size) -> Text {
  (whole, some(decimals)) =
    (plain.strip_prefix("-") else plain).cut('.') else panic("a Decimal has a point")
  var text: Text = if plain.starts_with("-") { minus } else { "" }
  for at, digit in whole.bytes {
    if at > 0 and (whole.size - at) % 3 == 0 { text += @separator }
    text.push_char(Char(digit))
  }

  var kept = decimals.size
  while kept > least_decimals and decimals[kept - 1] == '0' { kept -= 1 }
  if kept == 0 { text } else { "{text}{@point}{decimals[..kept]}" }
}
