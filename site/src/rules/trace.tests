import ./figure { Figure }
import ./formula { Term }
import ./test_figures { derived, item }
import ./test_printer { report_on }
import ./test_supplier { Faults, Habits, Order, Slip, bill }

fn shares(figures: [Figure]) -> List<Text> {
  trace_mistakes(Audit(figures))
    .map(trace => trace.shares.map((at, share) => "{at}: {share}").join(", "))
}

test "a total's difference is shared among the mistakes behind it" {
  figures = [item(11, 10), item(8, 5), derived(19, [0, 1]), derived(1.90, [2], step: :percent(10))]
  expect shares(figures) == ["0: 1.00, 2: 1.00, 3: 0.10", "1: 3.00, 2: 3.00, 3: 0.30"]
}

test "a mistake that's rounded away goes no further" {
  expect shares([item(10.01, 10), derived(1, [0], step: :percent(10))]) == ["0: 0.01"]
}

test "a misprint has no share in a total that passes over it" {
  figures = [item(11, 10), derived(99, [0]), derived(1.10, [1], step: :percent(10))]
  expect shares(figures) == ["0: 1.00, 1: 1.00, 2: 0.10", "1: 88.00"]
}

test "a total that took its other way has a share only of the mistake on that way" {
  total = Figure { ..derived(13, [0]), other_terms: [Term { figure: 1 }] }
  expect shares([item(11, 10), item(13, 10), total]) == ["0: 1.00", "1: 3.00, 2: 3.00"]
}

test "mistakes that cancel out have opposite shares in the total, and in what comes after it" {
  figures = [item(11, 10), item(4, 5), derived(15, [0, 1]), derived(17, [2])]
  expect shares(figures) == ["0: 1.00, 2: 1.00, 3: 1.00", "1: -1.00, 2: -1.00, 3: -1.00", "3: 2.00"]
}

test "misprints that cancel out have no share, if another figure shows that they weren't used" {
  figures = [item(11, 10), item(4, 5), derived(15, [0, 1]), derived(10, [0]), derived(5, [1])]
  expect shares(figures) == ["0: 1.00", "1: -1.00"]
}

test "a mistake's share is how far each figure moves when the supplier mends that slip" (
  order: Order,
  faults: Faults,
) {
  expect_true_shares(order, faults.slips)
}

test "the shares are also true if a second slip offsets the first, at whichever step" (
  order: Order,
  slip: Slip,
) {
  for step in 0..order.calculated_roles().size {
    // A discount offsets a slip by one of the same sign.
    for cents in [slip.cents, -slip.cents] {
      expect_true_shares(order, [slip, Slip { step: u8(step), cents }])
    }
  }
}

fn expect_true_shares(drawn: Order, slips: [Slip]) {
  // An invoice doesn't always show which way led to a figure, and the page then takes its first.
  order = Order { ..drawn, habits: Habits {} }
  careless = bill(order, slips)
  report = report_on(careless)

  // A slip that another hides by chance has no share to compare.
  if report.traces.size != careless.slipped.size { return }

  steps = order.calculated_roles()
  var left: List<Slip> = slips
  for trace in report.traces {
    mended = report.entry_at(trace.mistake).figure.role
    before = bill(order, left).printed
    left = left.filter(slip => steps[slip.step % steps.size] != mended)
    after = bill(order, left).printed

    for at, entry in report.audit.entries {
      moved = before[entry.figure.role] - after[entry.figure.role]
      expect (trace.shares.get(at)?.units else 0) == moved
    }

    expect report.effect_on_due(trace).units == before[:total(:due)] - after[:total(:due)]
  }
}
