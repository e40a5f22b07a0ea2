// Payment terms, with XRechnung's codes for Skonto put into words.
import time
import ../rules/invoice { Noted, PaymentTerms, Skonto }
import ../rules/money { Euros, Fine, Percent }
import ./notation { page_notation }

// This is empty if there's no due date.
pub fn payable_by(sets: [PaymentTerms]) -> Text {
  if do_dates_differ(sets) { return "See the payment terms" }
  sets.filter_map(terms => terms.due_on).first().map(day => date_in_words(day)) else ""
}

pub fn terms_lines(sets: [PaymentTerms]) -> List<Text> {
  is_dated = do_dates_differ(sets)
  sets.flat_map(terms => if is_dated { dated_lines(terms) } else { undated_lines(terms) })
}

fn do_dates_differ(sets: [PaymentTerms]) -> Bool {
  dates = sets.filter_map(terms => terms.due_on)
  dates.any(day => day != dates[0])
}

fn dated_lines(terms: PaymentTerms) -> List<Text> {
  lines = undated_lines(terms)
  deadline = "by {date_in_words(terms.due_on else return lines)}"
  if lines.is_empty() { [deadline] } else { lines.map(line => "{line} · {deadline}") }
}

// A set is one line, unless its text has codes, which get their own.
fn undated_lines(terms: PaymentTerms) -> List<Text> {
  paragraphs = terms.texts.flat_map(text => readable_terms(text))
  parts = paragraphs + terms.skontos.map(skonto => offer_in_words(skonto))
  if parts.is_empty() or paragraphs != terms.texts { parts } else { [parts.join(" · ")] }
}

fn date_in_words(noted: Noted<time.Date>) -> Text {
  match noted {
    :understood(day) => page_notation.date(day)
    :verbatim(text) => text
  }
}

fn offer_in_words(skonto: Skonto) -> Text {
  share = skonto.percent.map(percent => "{page_notation.noted_percent(percent)} ") else ""
  count = match skonto.period {
    some(:understood(number)) => page_notation.number(number)
    some(:verbatim(text)) => text
    none => return "{share}Skonto"
  }

  unit: Text = match skonto.unit {
    "DAY" => if count == "1" { "day" } else { "days" }
    "" => "(no unit given)"
    else => skonto.unit
  }

  "{share}Skonto within {count} {unit}"
}

// Each code becomes a paragraph of its own, and the text between two codes stays together.
fn readable_terms(terms: Str) -> List<Text> {
  var paragraphs = List<Text>(), plain = List<Str>()
  for word in terms.words() {
    if skonto_in_words(word) is some(skonto) {
      paragraphs += [plain.join(" "), skonto]
      plain.clear()
    } else {
      plain.push(word)
    }
  }

  (paragraphs + [plain.join(" ")]).filter(paragraph => not paragraph.is_empty())
}

// Returns none unless the whole code fits, since a part that's passed over could change its sense.
fn skonto_in_words(code: Str) -> Text? {
  inside = try (try code.strip_prefix("#SKONTO#")).strip_suffix("#")
  match inside.split('#').list() {
    [days, percent] => offer(days, percent)
    [days, percent, basis] =>
      "{try offer(days, percent)} on {page_notation.euros(try number_after("BASISBETRAG=", basis))}"
    else => none
  }
}

fn offer(days: Str, percent: Str) -> Text? {
  count = try (try days.strip_prefix("TAGE=")).parse_digits(10)
  share = try Percent.of(try Fine.from_decimal(try number_after("PROZENT=", percent), :half_up))
  "{page_notation.percent(share)} Skonto within {count} {if count == 1 { "day" } else { "days" }}"
}

// XRechnung prescribes two decimals, so 1.500 is never taken for 1,50.
fn number_after(name: Str, part: Str) -> Euros? {
  text = try part.strip_prefix(name)
  (whole, some(decimals)) = (text.strip_prefix("-") else text).cut('.') else return none
  if decimals.size != 2 or whole.parse_digits(10) is none or decimals.parse_digits(10) is none {
    return none
  }

  Euros.read(text)
}
