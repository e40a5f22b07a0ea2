// From the XML to the report, against the model supplier of the page's own format, and then against
// that of UBL and CII.
import ../reading/syntax { Syntax }
import ../testing/own_judge { follows, judge, skips_an_input }
import ../testing/own_printer { report_on }
import ../testing/own_supplier { Faults, Mishap, Order, Slip, SlipCents, bill }
import ../testing/reports { blamed }
import ../testing/standard_judge { as_seen, judge_seen }
import ../testing/standard_printer { comment_for, print_standard, standard_report }
import ../testing/standard_supplier as standard
import ./audit { Verdict }
import ./cause { likely_cause }
import ./footing { bases_taken_as_stated }

// No slips add up to this, so nothing explains it by chance.
const glaring_cents = 100_000_000

test "every figure is recomputed as a careful supplier would have written it" (
  order: Order,
  slips: List<Slip>,
  mishaps: List<Mishap>,
) {
  report = report_on(bill(order, slips, mishaps: mishaps))
  expect report.audit.entries.size == order.roles().size
  for role, cents in bill(order, []).printed { expect report.entry(role).correct.units == cents }
}

test "the mistakes are the supplier's slips, and no others" (order: Order, slips: List<Slip>) {
  (careless, careful) = (bill(order, slips), bill(order, []))
  report = report_on(careless)
  for role, cents in careless.printed {
    // A slip that exactly undoes the one before it can't be told from a shortcut.
    if report.entry(role).shortcut is some(shortcut) {
      skipped = report.entry_at(shortcut.skipped.figure).figure.role
      expect careless.slipped.has(skipped) or careless.slipped.has(role)
    }

    // By chance, a slip may also leave a figure right, or give just what its other way does.
    is_own = careless.slipped.has(role)
      and not skips_an_input(careless, role)
      and not follows(careless, role)
    expected: Verdict = if cents == careful.printed.get(role) {
      :right
    } else if is_own {
      :mistake
    } else {
      :carried
    }

    expect report.entry(role).verdict == expected
  }
}

test "the mistakes' shares add up to each figure's whole difference" (
  order: Order,
  slips: List<Slip>,
  mishaps: List<Mishap>,
) {
  expect_shares_add_up(report_on(bill(order, slips, mishaps: mishaps)))
}

test "the shares still add up if a figure skips an input" (order: Order, faults: Faults, pick: u8) {
  expect_shares_add_up(report_on(Faults { ..faults, shortcut: pick }.on(order)))
}

fn expect_shares_add_up(report: Report) {
  for at, entry in report.audit.entries {
    expect report.traces.sum(trace => trace.shares.get(at) else 0) == entry.difference()
  }
}

test "mistyping the gross total adds just one mistake" (order: Order, slips: List<Slip>) {
  careless = bill(order, slips)
  if careless.slipped.any(role => role is :total(:gross | :due)) { return }

  after = report_on(careless.misprinted(:total(:gross), glaring_cents))
  expect after.traces.size == report_on(careless).traces.size + 1
}

test "a lone slip or misprint is found just where it's made, whichever figure that is" (
  order: Order,
  cents: SlipCents,
) {
  for step, role in order.calculated_roles() {
    made: List<Role> = if cents == 0 { [] } else { [role] }
    expect blamed(report_on(bill(order, [Slip { step: u8(step), cents }]))) == made
    expect blamed(report_on(bill(order, []).misprinted(role, cents))) == made
  }
}

test "whichever figure is mistyped, no honest one is blamed for it" (
  order: Order,
  faults: Faults,
  cents: SlipCents?,
) {
  careless = bill(order, faults.slips)
  slips_found = blamed(report_on(careless))
  for role in order.calculated_roles() {
    if careless.slipped.has(role) { continue }
    mistyped = careless.misprinted(role, cents else glaring_cents)

    // By chance, a small misprint may undo an earlier slip, or a later slip may give just what the
    // mistyped figure's other way does. Other faults would then have printed the very same invoice.
    verdicts = judge(mistyped)
    if cents is not none and verdicts[role] != :mistake { continue }
    if slips_found.any(slip => verdicts[slip] != :mistake) { continue }

    expect blamed(report_on(mistyped)).filter(it => not careless.slipped.has(it)) == [role]
  }
}

test "leaving out a tax group is one mistake, unless its base is zero" (order: Order) {
  for rate in order.rates() {
    base: Role = :tax_base(rate.percent())
    made: List<Role> = if bill(order, []).printed[base] == 0 { [] } else { [base] }
    expect blamed(report_on(bill(order, [], mishaps: [:group_forgotten(rate)]))) == made
    expect blamed(report_on(bill(order, [], mishaps: [:group_not_printed(rate)]))) == made
  }
}

test "whichever figure skips whichever input, it isn't blamed" (order: Order, faults: Faults) {
  set_time_limit(120s)
  plain = bill(order, faults.slips, mishaps: faults.mishaps)
  for shortcut in plain.shortcuts() {
    honest =
      plain.misprinted(shortcut.role, plain.by_shortcut(shortcut) - plain.printed[shortcut.role])
    expect (shortcut, report_on(honest).entry(shortcut.role).verdict) is not (_, :mistake)
  }
}

test "a group that isn't printed gets no honest figure blamed, whichever slips came before" (
  order: Order,
  faults: Faults,
) {
  for rate in order.rates() {
    (base, tax) = (Role.tax_base(rate.percent()), Role.tax(rate.percent()))
    careless = bill(order, faults.slips, mishaps: [:group_not_printed(rate)])

    // A slip inside the group is out of sight, and shows only in the next figure.
    if careless.slipped.has(base) or careless.slipped.has(tax) { continue }
    expect blamed(report_on(careless)).all(role => role == base or careless.slipped.has(role))
  }
}

test "any mix of faults gets the verdicts of a plain judge" (order: Order, faults: Faults) {
  careless = faults.on(order)
  report = report_on(careless)
  for role, verdict in judge(careless) {
    expect (role, report.entry(role).verdict) == (role, verdict)
  }
}

test "a careful supplier of UBL or CII is never blamed, whichever ways it takes" (
  order: standard.Order,
  syntax: Syntax,
) {
  careful = standard.bill(order)
  report = standard_report(careful, syntax: syntax)
  expect report.traces.is_empty()
  expect report.entry(:total(:due)).correct.units == careful.printed[:total(:due)]
}

test "in UBL and CII, any mix of faults gets the figures and verdicts of a plain judge" (
  order: standard.Order,
  faults: standard.Faults,
  syntax: Syntax,
) {
  set_time_limit(120s)
  sent = standard.bill(order, faults: faults)
  (seen, report) = (as_seen(sent), standard_report(sent, syntax: syntax))
  careful = seen.order.billed()
  expect report.audit.entries.size == seen.order.roles().size
  for role, verdict in judge_seen(seen) {
    entry = report.entry(role)
    expect (role, entry.stated().units, entry.correct.units, entry.verdict)
      == (role, seen.printed[role], careful.printed[role], verdict)
  }

  calculated = seen.order.calculated_roles()
  expect bases_taken_as_stated(report) == seen.order.roles()
    .filter(role => role is :basis(_) | :line_basis(_, _) and not calculated.has(role))
}

test "an invoice gets the same figures, verdicts, costs and causes in UBL as in CII" (
  order: standard.Order,
  faults: standard.Faults,
) {
  sent = standard.bill(order, faults: faults)
  (ubl, cii) = (standard_report(sent, syntax: :ubl), standard_report(sent, syntax: :cii))
  expect ubl.traces == cii.traces and ubl.audit.entries.size == cii.audit.entries.size
  for at, entry in ubl.audit.entries {
    var twin = copy cii.entry_at(at)
    expect likely_cause(ubl, entry) == likely_cause(cii, twin)
    if twin.figure.presence is :stated(_) and entry.figure.presence is :stated(_) {
      twin.figure.presence = entry.figure.presence
    }

    expect twin == entry
  }
}

test "in UBL and CII, each figure leads to the very element that states it" (
  order: standard.Order,
  faults: standard.Faults,
  syntax: Syntax,
) {
  sent = standard.bill(order, faults: faults)
  (xml, seen) = (print_standard(sent, syntax), as_seen(sent))
  for entry in standard_report(sent, syntax: syntax).audit.entries {
    var role = entry.figure.role
    if role is :line_amount(at) {
      place = seen.order.items[at].extras.find_where(extra => extra.basis == standard.Basis.amount)
      expect (entry.figure.presence == :worked_out) == (place is none)
      role = :line_basis(at, place else continue)
    }

    source = entry.figure.source() else panic("the file states it")
    expect xml[source.start..source.end].cut_text("</").0.ends_with(comment_for(sent, role))
    expect source.line == xml[..source.start].bytes.count(byte => byte == '\n') + 1
  }
}

test "in UBL and CII too, the mistakes' shares add up to each figure's whole difference" (
  order: standard.Order,
  faults: standard.Faults,
) {
  expect_shares_add_up(standard_report(standard.bill(order, faults: faults)))
}

fn lines_with_amounts(sent: standard.Bill) -> List<Size> {
  items = as_seen(sent).order.items
  List
    .filled_by(items.size, at => Size(at))
    .filter(at => items[at].extras.any(it => it.basis == standard.Basis.amount))
}

test "in UBL and CII, one slip or misprint is never two mistakes, and is found where it's made" (
  order: standard.Order,
  cents: SlipCents,
) {
  set_time_limit(120s)
  if cents == 0 { return }

  careful = standard.bill(order)
  for step, role in careful.order.calculated_roles() {
    made: List<Slip> = [Slip { step: u8(step), cents }]
    for faults in [
      standard.Faults { slips: made, misprints: [] },
      standard.Faults { slips: [], misprints: made },
    ] {
      sent = standard.bill(order, faults: faults)
      report = standard_report(sent)

      // By chance, a fault may leave a net at just what an unrelated first basis gives. That basis
      // then counts as the line's amount, and a supplier who'd made two slips would print the same.
      if lines_with_amounts(sent).any(at => not lines_with_amounts(careful).has(at)) { continue }
      expect (role, report.traces.size) is (_, 0 | 1)

      // No file shows a line's amount, and a fault may change what a basis seems to follow from.
      if role is :line_amount(_) or as_seen(sent).order != as_seen(careful).order { continue }
      expect blamed(report) == [role]
      expect report.effect_on_due(report.traces[0]).units
        == sent.printed[:total(:due)] - careful.printed[:total(:due)]
    }
  }
}
