// Reads the payment terms in UBL and CII. None of them goes into a figure, so only the first due
// date can get a file refused.
import time
import ../rules/invoice { Noted, PaymentTerms, Skonto }
import ./element { Element }
import ./standard_values { date_in, noted_number, not_a_date }
import ./syntax { Syntax }

pub fn read_payment_terms(root: Element, syntax: Syntax) -> List<PaymentTerms> {
  if root.all(syntax.path(:due_on)) is [first, ..] and date_in(first, syntax) is none {
    fail not_a_date(first, syntax)
  }

  sets = root.all(syntax.path(:payment_terms)).flat_map(terms => read_set(terms, syntax))
  dates_alone(root.filled(syntax.path(:lone_due_on)), syntax) + sets
}

// A set should have one date at most. Any more stand after it, so that none is dropped.
fn read_set(terms: Element, syntax: Syntax) -> List<PaymentTerms> {
  dates = terms.filled(syntax.path(:terms_due_on))
  set = PaymentTerms {
    texts: terms.texts(syntax.path(:terms_text)),
    skontos: terms.all(syntax.path(:skonto)).filter_map(skonto => read_skonto(skonto, syntax)),
    due_on: dates.first().map(date => noted_date(date, syntax)),
  }

  if dates.size > 1 { [set] + dates_alone(dates[1..], syntax) } else { [set] }
}

fn dates_alone(dates: [read Element], syntax: Syntax) -> List<PaymentTerms> {
  dates.map(date => PaymentTerms { due_on: noted_date(date, syntax) })
}

fn noted_date(element: Element, syntax: Syntax) -> Noted<time.Date> {
  if date_in(element, syntax) is some(day) { :understood(day) } else { :verbatim(element.value()) }
}

fn read_skonto(skonto: Element, syntax: Syntax) -> Skonto? {
  percent = skonto.filled(syntax.path(:skonto_percent)).first()
  period =
    skonto.filled(syntax.path(if percent is none { :lone_period } else { :skonto_period })).first()
  if percent is none and period is none { return none }
  Skonto {
    percent: percent.map(it => noted_number(it)),
    period: period.map(it => noted_number(it)),
    unit: period?.attribute("unitCode") else "",
  }
}
