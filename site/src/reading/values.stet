// Reads the numbers and dates in an invoice. A number is taken exactly or refused, and never
// rounded.
import time
import ../rules/formula { PriceBase }
import ../rules/invoice { Amount, Stated }
import ../rules/money { Euros, Fine, Money, Number, Percent }
import ./element { Element }

const digits = ascii_set("0123456789")

// Zeros count as decimals too, since a German supplier who writes 1.500 doesn't mean 1.50.
fn count_decimals(text: Str) -> Int {
  (_, some(decimals)) = text.cut('.') else return 0
  decimals.bytes.skip(0, digits)
}

fn read_euros(text: Str) -> Euros? {
  if count_decimals(text) <= Euros.places { Euros.read(text) } else { none }
}

fn read_fine(text: Str) -> Fine? {
  if count_decimals(text) <= Fine.places { Fine.read(text) } else { none }
}

pub fn read_amount(element: Element, attributes: [Str] = []) -> Amount {
  text = element.value(attributes: attributes)
  euros = read_euros(text) else fail element.problem(
    "has “{text}”, but needs an amount such as 1234.50, with at most two decimals."
  )
  value = Money.of(euros) else fail element.problem("has more than twelve digits before the point.")
  Stated { value, source: element.source }
}

pub fn read_number(element: Element, attributes: [Str]) -> Stated<Number> {
  text = element.value(attributes: attributes)
  number = read_fine(text) else fail element.problem(
    "has “{text}”, but needs a number such as 1234.5, with at most six decimals."
  )
  value = Number.of(number) else fail element.problem("has more than nine digits before the point.")
  Stated { value, source: element.source }
}

pub fn read_percent(element: Element) -> Percent { percent_in(element, element.value()) }

// `text` is the element's value, or that of one of its attributes.
pub fn percent_in(element: Element, text: Str) -> Percent {
  if read_fine(text.trim()) is some(number) and Percent.of(number) is some(percent) {
    return percent
  }

  fail element.problem("has “{text}”, but needs a percentage from 0 to 100, such as 7.5.")
}

pub fn read_price_base(price: Element) -> PriceBase {
  text = price.attributes.get("per") else return 1
  if text.trim().to_int() is some(number) and PriceBase.of(number) is some(base) { return base }

  fail price.problem("is per “{text}”, but that has to be a whole number such as 100.")
}

pub fn read_date(element: Element) -> time.Date {
  text = element.value()
  time.Date.parse(text)
    else fail element.problem("has “{text}”, but needs a date such as 2026-12-31.")
}

// Returns an empty text if there's no such child.
pub fn optional_text(parent: Element, name: Str) -> Text {
  child = parent.optional(name) else return ""
  child.value()
}

pub fn required_text(parent: Element, name: Str) -> Text {
  child = parent.required(name)
  text = child.value()
  if text.is_empty() { fail child.problem("is empty.") }
  text
}
