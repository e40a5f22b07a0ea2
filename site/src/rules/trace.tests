import ../testing/bare_figures { derived, item }
import ../testing/own_printer { report_on }
import ../testing/own_supplier {
  Bill, Extra, Faults, Habits, Item, Ledger, Mishap, Numeral, Offer, Order, PriceDigits,
  QuantityDigits, Rate, Reduction, Share, Slip, bill, ways,
}
import ./figure { Figure, Role }
import ./formula { Operand }
import ./report { Report }

fn shares(figures: [Figure]) -> List<Text> {
  trace_mistakes(Audit(figures))
    .map(trace => trace.shares.map((at, share) => "{at}: {share}").join(", "))
}

test "a total's difference is shared among the mistakes behind it" {
  figures = [
    item(11, 10),
    item(8, 5),
    derived(19, [0, 1]),
    derived(1.90, [2], operation: :percent(10)),
  ]
  expect shares(figures) == ["0: 1.00, 2: 1.00, 3: 0.10", "1: 3.00, 2: 3.00, 3: 0.30"]
}

test "a mistake that's rounded away goes no further" {
  expect shares([item(10.01, 10), derived(1, [0], operation: :percent(10))]) == ["0: 0.01"]
}

test "a misprint has no share in a total that passes over it" {
  figures = [item(11, 10), derived(99, [0]), derived(1.10, [1], operation: :percent(10))]
  expect shares(figures) == ["0: 1.00, 1: 1.00, 2: 0.10", "1: 88.00"]
}

test "a total that took its other way has a share only of the mistake on that way" {
  total = Figure { ..derived(13, [0]), other_ways: [[Operand { figure: 1 }]] }
  expect shares([item(11, 10), item(13, 10), total]) == ["0: 1.00", "1: 3.00, 2: 3.00"]
}

test "mistakes that cancel out have opposite shares in the total, and in what comes after it" {
  figures = [item(11, 10), item(4, 5), derived(15, [0, 1]), derived(17, [2])]
  expect shares(figures) == ["0: 1.00, 2: 1.00, 3: 1.00", "1: -1.00, 2: -1.00, 3: -1.00", "3: 2.00"]
}

test "misprints that cancel out have no share, if another figure shows that they weren't used" {
  figures = [item(11, 10), item(4, 5), derived(15, [0, 1]), derived(10, [0]), derived(5, [1])]
  expect shares(figures) == ["0: 1.00", "1: -1.00"]
}

test "a mistake's share is how far each figure moves when the supplier mends that slip" (
  order: Order,
  faults: Faults,
) {
  expect_true_shares(order, faults.slips)
}

test "the shares are also true if a second slip offsets the first, at whichever step" (
  order: Order,
  slip: Slip,
) {
  for step in 0..order.calculated_roles().size {
    // A discount offsets a slip by one of the same sign.
    for cents in [slip.cents, -slip.cents] {
      expect_true_shares(order, [slip, Slip { step: u8(step), cents }])
    }
  }
}

fn expect_true_shares(drawn: Order, slips: [Slip]) {
  // An invoice doesn't always show which way led to a figure, and the page then takes its first.
  order = Order { ..drawn, habits: Habits {} }
  careless = bill(order, slips)
  report = report_on(careless)

  // A slip that another hides by chance has no share to compare.
  if report.traces.size != careless.slipped.size { return }

  steps = order.calculated_roles()
  var left: List<Slip> = slips
  for trace in report.traces {
    mended = report.entry_at(trace.mistake).figure.role
    before = bill(order, left).printed
    left = left.filter(slip => steps[slip.step % steps.size] != mended)
    expect_moves(report, trace, before, bill(order, left).printed)
  }
}

fn expect_moves(report: Report, trace: Trace, before: Ledger, after: Ledger) {
  for at, entry in report.audit.entries {
    moved = before[entry.figure.role] - after[entry.figure.role]
    expect (trace.shares.get(at)?.units else 0) == moved
  }

  expect report.effect_on_due(trace).units == before[:total(:due)] - after[:total(:due)]
}

fn plain_item(price: PriceDigits, rate: Rate, discount: Reduction? = none) -> Item {
  (quantity, cents) =
    (Numeral<QuantityDigits> { digits: 1, places: 0 }, Numeral { digits: price, places: 2 })
  Item { offer: Offer { quantity, price: cents, per: :one }, rate, discount }
}

// The figure is off its printed inputs by just these cents, whichever way it's worked out.
fn is_plainly_off(sent: Bill, role: Role, cents: Int) -> Bool {
  ways.all(way => sent.order.work_out(role, sent.printed, way) + cents == sent.printed[role])
}

test "the shares are also true if a figure skips an input, after whichever misprint and slip" {
  set_time_limit(120s)

  // With amounts as unlike as these, no figure follows by chance.
  rebate = Extra {
    is_discount: true,
    method: :share(Share { digits: 3, places: 0 }),
    rate: :standard,
  }

  order = Order {
    items: [
      plain_item(123_457, :standard, discount: :share(Share { digits: 15, places: 0 })),
      plain_item(76_543, each(Rate.standard, :reduced)),
    ],
    extras: [rebate],
    prepaid: 5000,
    habits: Habits {},
  }

  steps = order.calculated_roles()
  var compared = 0
  for mistyped in 0..steps.size {
    for slipped in 0..steps.size {
      slips = [Slip { step: u8(slipped), cents: -317 }]
      misprints: List<Mishap> = [:misprint(Slip { step: u8(mistyped), cents: 911 })]
      for shortcut in bill(order, slips, mishaps: misprints).shortcuts() {
        // An invoice doesn't show which way led to a mistake, or which amounts went into it.
        both = bill(order, slips, mishaps: misprints, shortcut: shortcut)
        if not is_plainly_off(both, steps[slipped], -317) { continue }
        if not is_plainly_off(both, steps[mistyped], 911) { continue }

        second = if slipped < mistyped {
          bill(order, [], mishaps: misprints, shortcut: shortcut)
        } else {
          bill(order, slips, shortcut: shortcut)
        }

        report = report_on(both)
        expect report.traces.size == 2
        expect_moves(report, report.traces[0], both.printed, second.printed)
        expect_moves(report, report.traces[1], second.printed, bill(order, []).printed)
        compared += 1
      }
    }
  }

  expect compared > 500
}
