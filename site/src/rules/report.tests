// The page against the model supplier, from the XML to the report.
import ../reading/reader { read_invoice }
import ./audit { Verdict }
import ./test_printer { print, report_on }
import ./test_supplier { Order, Slip, bill }

test "every figure is recomputed as a careful supplier would have written it" (
  order: Order,
  slips: List<Slip>,
) {
  report = report_on(bill(order, slips))
  expect report.audit.entries.size == order.roles().size
  for role, cents in bill(order, []).printed { expect report.entry(role).correct.units == cents }
}

test "the mistakes are the supplier's slips, and no others" (order: Order, slips: List<Slip>) {
  (careless, careful) = (bill(order, slips), bill(order, []))
  report = report_on(careless)
  bases = careless.printed.map((role, cents) => if role is :tax_base(_) { cents } else { 0 }).sum()
  for role, cents in careless.printed {
    // A slip that exactly undoes the one before it can't be told from a misprint of that figure.
    undone = report.entry(role).misprint
    undone_role = undone.map(term => report.entry_at(term.figure).figure.role)
    expect undone is none or careless.slipped.any(slipped => slipped == undone_role)

    // By chance, a slip may also leave a figure right, or make the net total the sum of the bases.
    is_own = careless.slipped.has(role)
      and undone is none
      and not (role == :total(:net) and cents == bases)
    expected: Verdict = if cents == careful.printed.get(role) {
      :right
    } else if is_own {
      :mistake
    } else {
      :carried
    }

    expect report.entry(role).verdict == expected
  }
}

test "the mistakes' shares add up to each figure's whole difference" (
  order: Order,
  slips: List<Slip>,
) {
  report = report_on(bill(order, slips))
  for at, entry in report.audit.entries {
    expect report.traces.sum(trace => trace.shares.get(at) else 0) == entry.difference()
  }
}

test "mistyping the gross total adds just one mistake" (order: Order, slips: List<Slip>) {
  careless = bill(order, slips)
  if careless.slipped.any(role => role is :total(:gross | :due)) { return }

  before = report_on(careless)
  gross = before.entry(:total(:gross)).stated()
  after = Report(
    read_invoice(print(careless).xml.replace("<Gross>{gross}", "<Gross>{gross + 1_000_000}"))
  )
  expect after.traces.size == before.traces.size + 1
}
