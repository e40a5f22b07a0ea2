// UBL and CII have far more elements than the page uses, and those are skipped. But to skip an
// amount could put the blame on an honest supplier, so each has to be in the invoice that was read.
import ../rules/invoice { Amount, Invoice }
import ./element { Element, Problem }

pub fn refuse_leftovers(root: Element, invoice: Invoice) {
  check_amounts(root, starts_of_amounts(invoice), invoice.totals.foreign_tax?.amount.source.start)
}

// Returns none for an amount in euros. One that names no currency has the invoice's.
pub fn foreign_currency(amount: Element) -> Text? {
  currency = (try amount.attributes.get("currencyID")).trim()
  if currency == "EUR" { none } else { currency }
}

fn check_amounts(element: Element, in_euros: Set<Size>, foreign_tax: Size?) fails Problem {
  if element.name.ends_with("Amount") and element.source.start != foreign_tax {
    if foreign_currency(element) is some(currency) {
      fail element.problem("is in “{currency}”, but the page checks only amounts in euros.")
    }

    if not in_euros.has(element.source.start) {
      fail element.problem(
        "is an amount that the page can't place. Skipping it could blame an honest supplier."
      )
    }
  }

  for child in element.children { check_amounts(child, in_euros, foreign_tax) }
}

// Where the element of each of the invoice's amounts and prices in euros starts.
fn starts_of_amounts(invoice: Invoice) -> Set<Size> {
  totals = invoice.totals
  var amounts: List<Amount?> = [
    totals.lines,
    totals.discounts,
    totals.charges,
    totals.net,
    totals.tax,
    totals.gross,
    totals.prepaid,
    totals.rounding,
    totals.due,
  ]
  var starts = Set<Size>()
  for line in invoice.lines {
    starts.add(line.quote.price.source.start)
    if line.list_price is some(list) {
      if list.price is some(price) { starts.add(price.source.start) }
      if list.change is some(change) { starts.add(change.amount.source.start) }
    }

    amounts.push(line.net)
    for adjustment in line.adjustments { amounts += [adjustment.method.basis(), adjustment.amount] }
  }

  for adjustment in invoice.adjustments {
    amounts += [adjustment.method.basis(), adjustment.amount]
  }

  for _, group in invoice.tax_groups { amounts += [group.base, group.tax] }
  for amount in amounts {
    if amount is some(stated) { starts.add(stated.source.start) }
  }

  starts
}
