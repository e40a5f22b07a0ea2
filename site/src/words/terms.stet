// Payment terms, with XRechnung's codes for Skonto put into words.
import time
import ../rules/invoice { Noted, PaymentTerms, Skonto }
import ../rules/money { Euros, Fine, Percent }
import ./notation { page_notation }

// This is empty if there's no due date.
pub fn payable_by(sets: [PaymentTerms]) -> Text {
  if do_dates_differ(sets) { return "See the payment terms" }
  sets.filter_map(terms => terms.due_on).first().map(day => date_in_words(day)) else ""
}

pub fn terms_lines(sets: [PaymentTerms]) -> List<Text> {
  is_dated = do_dates_differ(sets)
  sets.flat_map(terms => if is_dated { dated_lines(terms) } else { undated_lines(terms) })
}

fn do_dates_differ(sets: [PaymentTerms]) -> Bool {
  dates = sets.filter_map(terms => terms.due_on)
  dates.any(day => day != dates[0])
}

fn dated_lines(terms: PaymentTerms) -> List<Text> {
  lines = undated_lines(terms)
  deadline = "by {date_in_words(terms.due_on else return lines)}"
  if lines.is_empty() { [deadline] } else { lines.map(line => "{line} · {deadline}") }
}

// A set is one line, unless its text has codes, which get their own.
fn undated_lines(terms: PaymentTerms) -> List<Text> {
  passages = terms.texts.flat_map(text => passages_of(text))
  parts = passages.map(it => it.words) + terms.skontos.map(skonto => skonto_in_words(skonto))
  if parts.is_empty() or passages.any(it => it.is_code) { parts } else { [parts.join(" · ")] }
}

fn date_in_words(noted: Noted<time.Date>) -> Text {
  match noted {
    :understood(day) => page_notation.date(day)
    :verbatim(text) => text
  }
}

fn skonto_in_words(skonto: Skonto) -> Text {
  count = skonto.period.map(period => match period {
    :understood(number) => page_notation.number(number)
    :verbatim(text) => text
  })

  offer(skonto.percent, count, skonto.unit)
}

// The wording of a Skonto, be it from elements or from a code. `count` is its period, in `unit`.
fn offer(percent: Noted<Fine>?, count: Text?, unit: Str) -> Text {
  share = percent.map(it => "{page_notation.noted_percent(it)} ") else ""
  period = count else return "{share}Skonto"
  unit_name: Text = match unit {
    "DAY" => if period == "1" { "day" } else { "days" }
    "" => "(no unit given)"
    else => unit
  }

  "{share}Skonto within {period} {unit_name}"
}

// A code that has been put into words, or the text between two codes.
data Passage { words: Text, is_code: Bool = false }

fn passages_of(text: Str) -> List<Passage> {
  var passages = List<Passage>(), plain = List<Str>()
  for word in text.words() {
    if code_in_words(word) is some(words) {
      passages += [Passage { words: plain.join(" ") }, Passage { words, is_code: true }]
      plain.clear()
    } else {
      plain.push(word)
    }
  }

  passages.push(Passage { words: plain.join(" ") })
  passages.filter(passage => not passage.words.is_empty())
}

// Returns none unless the whole code fits, since a part that's passed over could change its sense.
fn code_in_words(code: Str) -> Text? {
  parts = (try (try code.strip_prefix("#SKONTO#")).strip_suffix("#")).split('#').list()
  if parts.size is not 2 | 3 { return none }

  days = try (try parts[0].strip_prefix("TAGE=")).parse_digits(10)
  share = try Percent.of(try Fine.from_decimal(try number_after("PROZENT=", parts[1]), :half_up))
  words = offer(:understood(share), "{days}", "DAY")
  basis = parts.get(2) else return words
  "{words} on {page_notation.euros(try number_after("BASISBETRAG=", basis))}"
}

// XRechnung prescribes two decimals, so 1.500 is never taken for 1,50.
fn number_after(name: Str, part: Str) -> Euros? {
  text = try part.strip_prefix(name)
  (whole, some(decimals)) = (text.strip_prefix("-") else text).cut('.') else return none
  if decimals.size != 2 or whole.parse_digits(10) is none or decimals.parse_digits(10) is none {
    return none
  }

  Euros.read(text)
}
