// Reads the numbers in every format. A number is taken exactly or refused, and never rounded.
import ../rules/invoice { Amount, Stated }
import ../rules/money { Euros, Fine, Money, Number, Percent }
import ./element { Element }

// A number that's still to be read, from an element's value or from one of its attributes.
pub data NumberText { element: read Element, text: Text }

const digits = ascii_set("0123456789")

// Zeros count as decimals too, since a German supplier who writes 1.500 doesn't mean 1.50.
fn count_decimals(text: Str) -> Int {
  (_, some(decimals)) = text.cut('.') else return 0
  decimals.bytes.skip(0, digits)
}

fn read_euros(text: Str) -> Euros? {
  if count_decimals(text) <= Euros.places { Euros.read(text) } else { none }
}

fn read_fine(text: Str) -> Fine? {
  if count_decimals(text) <= Fine.places { Fine.read(text) } else { none }
}

pub fn NumberText.amount(self) -> Amount {
  euros = read_euros(@text) else fail @element.problem(
    "has “{@text}”, but needs an amount such as 1234.50, with at most two decimals."
  )
  value =
    Money.of(euros) else fail @element.problem("has more than twelve digits before the point.")
  Stated { value, source: @element.source }
}

pub fn NumberText.number(self) -> Stated<Number> {
  number = read_fine(@text) else fail @element.problem(
    "has “{@text}”, but needs a number such as 1234.5, with at most six decimals."
  )
  value =
    Number.of(number) else fail @element.problem("has more than nine digits before the point.")
  Stated { value, source: @element.source }
}

pub fn NumberText.percent(self) -> Percent {
  if read_fine(@text.trim()) is some(number) and Percent.of(number) is some(percent) {
    return percent
  }

  fail @element.problem("has “{@text}”, but needs a percentage from 0 to 100, such as 7.5.")
}
