// The page against the model supplier, from the XML to the report.
import ../testing/own_judge { follows, judge, skips_an_input }
import ../testing/own_printer { report_on }
import ../testing/own_supplier { Faults, Mishap, Order, Slip, SlipCents, bill }
import ../testing/reports { blamed }
import ./audit { Verdict }

// No slips add up to this, so nothing explains it by chance.
const glaring_cents = 100_000_000

test "every figure is recomputed as a careful supplier would have written it" (
  order: Order,
  slips: List<Slip>,
  mishaps: List<Mishap>,
) {
  report = report_on(bill(order, slips, mishaps: mishaps))
  expect report.audit.entries.size == order.roles().size
  for role, cents in bill(order, []).printed { expect report.entry(role).correct.units == cents }
}

test "the mistakes are the supplier's slips, and no others" (order: Order, slips: List<Slip>) {
  (careless, careful) = (bill(order, slips), bill(order, []))
  report = report_on(careless)
  for role, cents in careless.printed {
    // A slip that exactly undoes the one before it can't be told from a shortcut.
    if report.entry(role).shortcut is some(shortcut) {
      skipped = report.entry_at(shortcut.skipped.figure).figure.role
      expect careless.slipped.has(skipped) or careless.slipped.has(role)
    }

    // By chance, a slip may also leave a figure right, or give just what its other way does.
    is_own = careless.slipped.has(role)
      and not skips_an_input(careless, role)
      and not follows(careless, role)
    expected: Verdict = if cents == careful.printed.get(role) {
      :right
    } else if is_own {
      :mistake
    } else {
      :carried
    }

    expect report.entry(role).verdict == expected
  }
}

test "the mistakes' shares add up to each figure's whole difference" (
  order: Order,
  slips: List<Slip>,
  mishaps: List<Mishap>,
) {
  expect_shares_add_up(report_on(bill(order, slips, mishaps: mishaps)))
}

test "the shares still add up if a figure skips an input" (order: Order, faults: Faults, pick: u8) {
  expect_shares_add_up(report_on(Faults { ..faults, shortcut: pick }.on(order)))
}

fn expect_shares_add_up(report: Report) {
  for at, entry in report.audit.entries {
    expect report.traces.sum(trace => trace.shares.get(at) else 0) == entry.difference()
  }
}

test "mistyping the gross total adds just one mistake" (order: Order, slips: List<Slip>) {
  careless = bill(order, slips)
  if careless.slipped.any(role => role is :total(:gross | :due)) { return }

  after = report_on(careless.misprinted(:total(:gross), glaring_cents))
  expect after.traces.size == report_on(careless).traces.size + 1
}

test "a lone slip or misprint is found just where it's made, whichever figure that is" (
  order: Order,
  cents: SlipCents,
) {
  for step, role in order.calculated_roles() {
    made: List<Role> = if cents == 0 { [] } else { [role] }
    expect blamed(report_on(bill(order, [Slip { step: u8(step), cents }]))) == made
    expect blamed(report_on(bill(order, []).misprinted(role, cents))) == made
  }
}

test "whichever figure is mistyped, no honest one is blamed for it" (
  order: Order,
  faults: Faults,
  cents: SlipCents?,
) {
  careless = bill(order, faults.slips)
  slips_found = blamed(report_on(careless))
  for role in order.calculated_roles() {
    if careless.slipped.has(role) { continue }
    mistyped = careless.misprinted(role, cents else glaring_cents)

    // By chance, a small misprint may undo an earlier slip, or a later slip may give just what the
    // mistyped figure's other way does. Other faults would then have printed the very same invoice.
    verdicts = judge(mistyped)
    if cents is not none and verdicts[role] != :mistake { continue }
    if slips_found.any(slip => verdicts[slip] != :mistake) { continue }

    expect blamed(report_on(mistyped)).filter(it => not careless.slipped.has(it)) == [role]
  }
}

test "leaving out a tax group is one mistake, unless its base is zero" (order: Order) {
  for rate in order.rates() {
    base: Role = :tax_base(rate.percent())
    made: List<Role> = if bill(order, []).printed[base] == 0 { [] } else { [base] }
    expect blamed(report_on(bill(order, [], mishaps: [:group_forgotten(rate)]))) == made
    expect blamed(report_on(bill(order, [], mishaps: [:group_not_printed(rate)]))) == made
  }
}

test "whichever figure skips whichever input, it isn't blamed" (order: Order, faults: Faults) {
  set_time_limit(120s)
  plain = bill(order, faults.slips, mishaps: faults.mishaps)
  for shortcut in plain.shortcuts() {
    honest =
      plain.misprinted(shortcut.role, plain.by_shortcut(shortcut) - plain.printed[shortcut.role])
    expect (shortcut, report_on(honest).entry(shortcut.role).verdict) is not (_, :mistake)
  }
}

test "a group that isn't printed gets no honest figure blamed, whichever slips came before" (
  order: Order,
  faults: Faults,
) {
  for rate in order.rates() {
    (base, tax) = (Role.tax_base(rate.percent()), Role.tax(rate.percent()))
    careless = bill(order, faults.slips, mishaps: [:group_not_printed(rate)])

    // A slip inside the group is out of sight, and shows only in the next figure.
    if careless.slipped.has(base) or careless.slipped.has(tax) { continue }
    expect blamed(report_on(careless)).all(role => role == base or careless.slipped.has(role))
  }
}

test "any mix of faults gets the verdicts of a plain judge" (order: Order, faults: Faults) {
  careless = faults.on(order)
  report = report_on(careless)
  for role, verdict in judge(careless) {
    expect (role, report.entry(role).verdict) == (role, verdict)
  }
}
