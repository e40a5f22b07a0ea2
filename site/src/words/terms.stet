// Payment terms, with XRechnung's codes for Skonto put into words.
import ../rules/money { Euros, Fine, Percent }
import ./notation

// Each code becomes a paragraph of its own, and the text between two codes stays together.
pub fn readable_terms(terms: Str) -> List<Text> {
  var paragraphs = List<Text>(), plain = List<Str>()
  for word in terms.words() {
    if skonto_in_words(word) is some(skonto) {
      paragraphs += [plain.join(" "), skonto]
      plain.clear()
    } else {
      plain.push(word)
    }
  }

  (paragraphs + [plain.join(" ")]).filter(paragraph => not paragraph.is_empty())
}

// Returns none unless the whole code fits, since a part that's passed over could change its sense.
fn skonto_in_words(code: Str) -> Text? {
  inside = try (try code.strip_prefix("#SKONTO#")).strip_suffix("#")
  match inside.split('#').list() {
    [days, percent] => offer(days, percent)
    [days, percent, basis] =>
      "{try offer(days, percent)} on {notation.euros(try number_after("BASISBETRAG=", basis))}"
    else => none
  }
}

fn offer(days: Str, percent: Str) -> Text? {
  count = try (try days.strip_prefix("TAGE=")).parse_digits(10)
  share = try Percent.of(try Fine.from_decimal(try number_after("PROZENT=", percent), :half_up))
  "{notation.percent(share)} Skonto within {count} {if count == 1 { "day" } else { "days" }}"
}

// XRechnung prescribes two decimals, so 1.500 is never taken for 1,50.
fn number_after(name: Str, part: Str) -> Euros? {
  text = try part.strip_prefix(name)
  (whole, some(decimals)) = (text.strip_prefix("-") else text).cut('.') else return none
  if decimals.size != 2 or whole.parse_digits(10) is none or decimals.parse_digits(10) is none {
    return none
  }

  Euros.read(text)
}
