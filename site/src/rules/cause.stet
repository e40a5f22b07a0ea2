// Guesses how a mistake was made. A cause is offered only if it gives the stated figure to the
// cent.
import ./audit { Entry, stated_total }
import ./figure { Role }
import ./formula { Operation, PriceBase, Pricing, cents_after }
import ./money { Euros, Exact, Fine, Money, Number, Percent, nearest }
import ./report { Report }

pub type Cause =
  | group_missing
  | other_price_base(quoted: PriceBase, used: PriceBase)
  | unit_price_rounded
  | tax_by_item
  | other_percent(agreed: Percent, used: Percent)
  | left_out(Role)
  | counted_twice(Role)
  | wrong_sign(Role)
  | misrounded
  | point_moved
  | digits_swapped

const usual_price_bases: [PriceBase] = [1, 10, 100, 1000]

// A supplier who erred in this way would have stated just what the invoice does.
spec fn gives_stated(cause: Cause, report: Report, entry: Entry) -> Bool {
  (operation, operands) = (entry.figure.formula.operation, entry.figure.formula.operands)
  if any operand in operands { operand.figure >= report.audit.entries.size } { return false }
  (stated, meant) = (entry.figure.stated.units, entry.from_stated.units)
  match cause {
    :group_missing => entry.figure.presence == :missing
    :other_price_base(_, _) | :unit_price_rounded => match operation {
      :priced(pricing) => prices_at(cause, pricing, stated)
      // The line's amount is one of the parts, and is off by just as much as the net is.
      :sum => operands is [first, ..]
        and not first.is_subtracted
        and report.audit.entries[first.figure].figure.formula.operation is :priced(pricing)
        and prices_at(
          cause,
          pricing,
          report.audit.entries[first.figure].figure.stated.units + stated - meant,
        )
      else => false
    }
    :other_percent(agreed, used) => operation == :percent(agreed)
      and stated == cents_after(:percent(used), stated_total(operands, report.audit.entries))
    :left_out(_) | :counted_twice(_) | :wrong_sign(_) =>
      operation == :sum and miscounts(cause, report, entry)
    :point_moved => any shift in [10, 100, 1000] {
      stated == meant * shift or meant == stated * shift
    }
    :tax_by_item | :misrounded | :digits_swapped => true  // These are only tested.
  }
}

spec fn prices_at(cause: Cause, pricing: Pricing, stated: Int) -> Bool {
  (quantity, price) = (pricing.quantity.units, pricing.price.units)
  cents_each = nearest(1_000_000 * price, pricing.per * 10_000_000_000)
  match cause {
    :other_price_base(quoted, used) =>
      quoted == pricing.per and stated == nearest(quantity * price, used * 10_000_000_000)
    :unit_price_rounded => stated == nearest(quantity * (cents_each * 10_000), 10_000_000_000)
    else => false
  }
}

spec fn miscounts(cause: Cause, report: Report, entry: Entry) -> Bool {
  any operand in entry.figure.formula.operands {
    report.audit.entries.get(operand.figure) is some(input)
      and is_off_by(
        cause,
        input.figure.role,
        operand.sign() * input.figure.stated.units,
        entry.figure.stated.units - entry.from_stated.units,
      )
  }
}

spec fn is_off_by(cause: Cause, role: Role, cents: Int, error: Int) -> Bool {
  match cause {
    :left_out(part) => part == role and error == -cents
    :counted_twice(part) => part == role and error == cents
    :wrong_sign(part) => part == role and error == -2 * cents
    else => false
  }
}

pub fn likely_cause(report: Report, entry: Entry) -> Cause? {
  claim if result is some(cause) and report.audit.entries.has(entry) {
    entry.verdict == :mistake and gives_stated(cause, report, entry)
  }

  if entry.verdict != :mistake { return none }
  if entry.figure.presence == :missing { return :group_missing }
  if entry.figure.role is :tax(rate) and is_taxed_by_item(report, rate, entry.stated()) {
    return :tax_by_item
  }

  formula = entry.figure.formula
  if is_misrounded(
    formula.operation.exact(report.audit.sum_as_stated(formula.operands)),
    entry.stated(),
  ) {
    return :misrounded
  }

  if cause_in_unstated_amount(report, entry) is some(cause) { return cause }

  in_operation = match formula.operation {
    :priced(pricing) => pricing_cause(pricing, entry.stated())
    :percent(agreed) => percent_used(report, entry).map(used => Cause.other_percent(agreed, used))
    :sum => sum_cause(report, entry)
    :given(_) => none
  }

  if in_operation is none { typing_cause(entry.from_stated, entry.stated()) } else { in_operation }
}

fn is_taxed_by_item(report: Report, rate: Percent, stated: Money) -> Bool {
  lines = report.invoice.lines.filter(line => line.rate == rate).map(line => line.net.value.units)
  adjustments = report.invoice.adjustments
    .filter(it => it.rate == rate)
    .map(it => if it.kind == :discount { -it.amount.value.units } else { it.amount.value.units })
  taxes = (lines + adjustments).map(
    cents => Operation.percent(rate).apply(cents) else panic("a tax is no more than its base")
  )
  taxes.sum(tax => i128(tax.units)) == stated.units
}

// The figure is less than a cent from the exact result, but on the wrong side of it.
fn is_misrounded(exact: Exact, stated: Money) -> Bool {
  (stated.units * exact.denominator - exact.numerator).abs() < exact.denominator
}

// Where the file doesn't state a line's amount, a slip in that first shows in the line's net.
fn cause_in_unstated_amount(report: Report, entry: Entry) -> Cause? {
  if entry.figure.role is not :line_net(_) or entry.figure.formula.operation != :sum { return none }
  first = try entry.figure.formula.operands.first()
  amount = report.entry_at(first.figure).figure
  :priced(pricing) = amount.formula.operation else return none
  if first.is_subtracted or amount.presence != :worked_out { return none }

  used = try Money.of(amount.stated + entry.own_error())
  if is_misrounded(amount.formula.operation.exact(0), used) {
    :misrounded
  } else {
    pricing_cause(pricing, used)
  }
}

fn pricing_cause(pricing: Pricing, stated: Money) -> Cause? {
  claim if result is some(cause) { prices_at(cause, pricing, stated.units) }

  for per in usual_price_bases {
    if Operation.priced(Pricing { ..pricing, per }).apply(0) == stated {
      return :other_price_base(pricing.per, per)
    }
  }

  unit_price = try Operation.priced(Pricing { ..pricing, quantity: 1 }).apply(0)
  price = try Number.of(try Fine.from_decimal(unit_price, :down))
  if Operation.priced(Pricing { quantity: pricing.quantity, price }).apply(0) == stated {
    :unit_price_rounded
  } else {
    none
  }
}

// Tries each half percent. On a small base several may fit, which shows nothing.
fn percent_used(report: Report, entry: Entry) -> Percent? {
  claim if result is some(used) and report.audit.entries.has(entry) {
    entry.figure.stated.units == cents_after(
      :percent(used),
      stated_total(entry.figure.formula.operands, report.audit.entries),
    )
  }

  base = report.audit.sum_as_stated(entry.figure.formula.operands)
  var fitting = List<Percent>()
  for halves in 0..=200 {
    percent: Percent = Fine.units(halves * 500_000)
    if Operation.percent(percent).apply(base) == entry.stated() { fitting.push(percent) }
  }

  if fitting is [only] { only } else { none }
}

// If two parts have the same amount, there's no telling which is to blame.
fn sum_cause(report: Report, entry: Entry) -> Cause? {
  claim if result is some(cause) { miscounts(cause, report, entry) }

  var fitting = List<Cause>()
  for operand in entry.figure.formula.operands {
    part = report.entry_at(operand.figure).figure
    amount: Euros = part.stated * operand.sign()
    if entry.own_error() == -amount { fitting.push(:left_out(part.role)) }
    if entry.own_error() == amount { fitting.push(:counted_twice(part.role)) }
    if entry.own_error() == amount * -2 { fitting.push(:wrong_sign(part.role)) }
  }

  if fitting is [only] { only } else { none }
}

fn typing_cause(meant: Money, typed: Money) -> Cause? {
  if [10, 100, 1000].any(shift => meant * shift == typed or typed * shift == meant) {
    return :point_moved
  }

  (meant_digits, typed_digits) = ("{meant.units}", "{typed.units}")
  for at in 1..meant_digits.size {
    var swapped: List<u8> = copy meant_digits.bytes
    swapped.swap(at - 1, at)
    if swapped == typed_digits.bytes { return :digits_swapped }
  }

  none
}
