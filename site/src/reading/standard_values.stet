// Reads the numbers and dates in UBL and CII. The limits are those of values.stet.
import time
import ../rules/formula { PriceBase }
import ../rules/invoice { Noted }
import ../rules/money { Fine }
import ./syntax { Node }
import ./values { NumberText }

// Programs write these files, and often pad every number to four decimals. So 1.500 is just 1.5.
pub fn unpadded(node: Node) -> NumberText {
  node.element.allow_children([])
  var text = node.value()
  if text.cut('.') is (whole, some(decimals)) and decimals.bytes.all(byte => byte.is_digit()) {
    var kept = decimals.size
    while kept > 1 and decimals[kept - 1] == '0' { kept -= 1 }
    text = "{whole}.{decimals[..kept]}"
  }

  NumberText { element: node.element, text }
}

pub fn noted_number(node: Node) -> Noted<Fine> {
  number = unpadded(node).number() catch _ { return :verbatim(node.value()) }
  :understood(number.value)
}

pub fn price_base_of(node: Node) -> PriceBase {
  millionths = unpadded(node).number().value.units
  if millionths % 1_000_000 == 0 and PriceBase.of(millionths / 1_000_000) is some(base) {
    return base
  }

  fail node.element.problem("has “{node.value()}”, but needs a whole number such as 100.")
}

pub fn truth_of(node: Node) -> Bool {
  match node.value() {
    "true" | "1" => true
    "false" | "0" => false
    else => fail node.element.problem("has “{node.value()}”, but needs true or false.")
  }
}

pub fn date_of(node: Node) -> time.Date {
  text = node.value()
  (day, example) = match node.syntax {
    :ubl => (ubl_date(text), "2026-12-31")
    :cii => (cii_date(text), "20261231")
  }

  day else fail node.element.problem("has “{text}”, but needs a date such as {example}.")
}

pub fn noted_date(node: Node) -> Noted<time.Date> {
  day = date_of(node) catch _ { return :verbatim(node.value()) }
  :understood(day)
}

// It may end in a time zone, as in 2026-12-31+01:00.
fn ubl_date(text: Str) -> time.Date? {
  day = text.first_bytes(10)
  if text[day.size..].bytes is [] | ['Z'] | ['+' | '-', _, _, ':', _, _] {
    time.Date.parse(day)
  } else {
    none
  }
}

fn cii_date(text: Str) -> time.Date? {
  if text.size != 8 or not text.bytes.all(byte => byte.is_digit()) { return none }
  time.Date.parse("{text[..4]}-{text[4..6]}-{text[6..]}")
}
