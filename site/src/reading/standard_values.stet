// Reads the numbers and dates in UBL and CII. The limits are those of values.stet.
import time
import ../rules/formula { PriceBase }
import ../rules/invoice { Noted }
import ../rules/money { Fine }
import ./element { Element, Problem }
import ./syntax { Syntax }
import ./values { NumberText }

// Programs write these files, and often pad every number to four decimals. So 1.500 is just 1.5.
pub fn unpadded(element: Element) -> NumberText {
  element.allow_children([])
  var text = element.value()
  if text.cut('.') is (whole, some(decimals)) and decimals.bytes.all(byte => byte.is_digit()) {
    var kept = decimals.size
    while kept > 1 and decimals[kept - 1] == '0' { kept -= 1 }
    text = "{whole}.{decimals[..kept]}"
  }

  NumberText { element, text }
}

pub fn noted_number(element: Element) -> Noted<Fine> {
  number = unpadded(element).number() catch _ { return :verbatim(element.value()) }
  :understood(number.value)
}

pub fn price_base_of(element: Element) -> PriceBase {
  millionths = unpadded(element).number().value.units
  if millionths % 1_000_000 == 0 and PriceBase.of(millionths / 1_000_000) is some(base) {
    return base
  }

  fail element.problem("has “{element.value()}”, but needs a whole number such as 100.")
}

pub fn truth_of(element: Element) -> Bool {
  match element.value() {
    "true" | "1" => true
    "false" | "0" => false
    else => fail element.problem("has “{element.value()}”, but needs true or false.")
  }
}

pub fn required_date(element: Element, syntax: Syntax) -> time.Date {
  date_in(element, syntax) else fail not_a_date(element, syntax)
}

pub fn date_in(element: Element, syntax: Syntax) -> time.Date? {
  match syntax {
    :ubl => ubl_date(element.value())
    :cii => cii_date(element.value())
  }
}

pub fn not_a_date(element: Element, syntax: Syntax) -> Problem {
  example = if syntax == :ubl { "2026-12-31" } else { "20261231" }
  element.problem("has “{element.value()}”, but needs a date such as {example}.")
}

// It may end in a time zone, as in 2026-12-31+01:00.
fn ubl_date(text: Str) -> time.Date? {
  day = text.first_bytes(10)
  if text[day.size..].bytes is [] | ['Z'] | ['+' | '-', _, _, ':', _, _] {
    time.Date.parse(day)
  } else {
    none
  }
}

fn cii_date(text: Str) -> time.Date? {
  if text.size != 8 or not text.bytes.all(byte => byte.is_digit()) { return none }
  time.Date.parse("{text[..4]}-{text[4..6]}-{text[6..]}")
}
