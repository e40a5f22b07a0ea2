// The page against the model supplier of XRechnung and ZUGFeRD invoices.
import ../reading/syntax { Syntax }
import ../testing/own_supplier { Slip, SlipCents }
import ../testing/reports { blamed }
import ../testing/standard_judge { as_seen, judge_seen }
import ../testing/standard_printer { comment_for, print_standard, standard_report }
import ../testing/standard_supplier { Basis, Bill, Faults, Order, bill }
import ./cause { likely_cause }

test "a careful supplier is never blamed, whichever ways it takes" (order: Order, syntax: Syntax) {
  careful = bill(order)
  report = standard_report(careful, syntax: syntax)
  expect report.traces.is_empty()
  expect report.entry(:total(:due)).correct.units == careful.printed[:total(:due)]
}

test "any mix of faults gets the figures and verdicts of a plain judge" (
  order: Order,
  faults: Faults,
  syntax: Syntax,
) {
  set_time_limit(120s)
  sent = bill(order, faults: faults)
  (seen, report) = (as_seen(sent), standard_report(sent, syntax: syntax))
  careful = seen.order.billed()
  expect report.audit.entries.size == seen.order.roles().size
  for role, verdict in judge_seen(seen) {
    entry = report.entry(role)
    expect (role, entry.stated().units, entry.correct.units, entry.verdict)
      == (role, seen.printed[role], careful.printed[role], verdict)
  }

  calculated = seen.order.calculated_roles()
  expect report.bases_taken_as_stated().map(at => report.entry_at(at).figure.role)
    == seen.order.roles()
      .filter(role => role is :basis(_) | :line_basis(_, _) and not calculated.has(role))
}

test "an invoice gets the same figures, verdicts, costs and causes in UBL as in CII" (
  order: Order,
  faults: Faults,
) {
  sent = bill(order, faults: faults)
  (ubl, cii) = (standard_report(sent, syntax: :ubl), standard_report(sent, syntax: :cii))
  expect ubl.traces == cii.traces and ubl.audit.entries.size == cii.audit.entries.size
  for at, entry in ubl.audit.entries {
    var twin = copy cii.entry_at(at)
    expect likely_cause(ubl, entry) == likely_cause(cii, twin)
    twin.figure.source = entry.figure.source
    expect twin == entry
  }
}

test "each figure leads to the very element that states it" (
  order: Order,
  faults: Faults,
  syntax: Syntax,
) {
  sent = bill(order, faults: faults)
  (xml, seen) = (print_standard(sent, syntax), as_seen(sent))
  for entry in standard_report(sent, syntax: syntax).audit.entries {
    var role = entry.figure.role
    if role is :line_amount(at) {
      step = seen.order.items[at].extras.find_where(extra => extra.basis == Basis.amount)
      expect entry.figure.is_worked_out() == (step is none)
      role = :line_basis(at, step else continue)
    }

    source = entry.figure.source else panic("the file states it")
    expect xml[source.start..source.end].cut_text("</").0.ends_with(comment_for(sent, role))
    expect source.line == xml[..source.start].bytes.count(byte => byte == '\n') + 1
  }
}

test "the mistakes' shares add up to each figure's whole difference" (
  order: Order,
  faults: Faults,
) {
  report = standard_report(bill(order, faults: faults))
  for at, entry in report.audit.entries {
    expect report.traces.sum(trace => trace.shares.get(at) else 0) == entry.difference()
  }
}

fn lines_with_amounts(sent: Bill) -> List<Size> {
  items = as_seen(sent).order.items
  List
    .filled_by(items.size, at => Size(at))
    .filter(at => items[at].extras.any(it => it.basis == Basis.amount))
}

test "one slip or misprint is never two mistakes, and is found where it's made" (
  order: Order,
  cents: SlipCents,
) {
  set_time_limit(120s)
  if cents == 0 { return }

  careful = bill(order)
  for step, role in careful.order.calculated_roles() {
    made: List<Slip> = [Slip { step: u8(step), cents }]
    for faults in [Faults { slips: made, misprints: [] }, Faults { slips: [], misprints: made }] {
      sent = bill(order, faults: faults)
      report = standard_report(sent)

      // By chance, a fault may leave a net at just what an unrelated first basis gives. That basis
      // then counts as the line's amount, and a supplier who'd made two slips would print the same.
      if lines_with_amounts(sent).any(at => not lines_with_amounts(careful).has(at)) { continue }
      expect (role, report.traces.size) is (_, 0 | 1)

      // No file shows a line's amount, and a fault may change what a basis seems to follow from.
      if role is :line_amount(_) or as_seen(sent).order != as_seen(careful).order { continue }
      expect blamed(report) == [role]
      expect report.effect_on_due(report.traces[0]).units
        == sent.printed[:total(:due)] - careful.printed[:total(:due)]
    }
  }
}
