import ./figure { Figure }
import ./test_figures { derived, item }

fn shares(figures: [Figure]) -> List<Text> {
  trace_mistakes(Audit(figures))
    .map(trace => trace.shares.map((at, share) => "{at}: {share}").join(", "))
}

test "a total's difference is shared among the mistakes behind it" {
  figures = [item(11, 10), item(8, 5), derived(19, [0, 1]), derived(1.90, [2], step: :percent(10))]
  expect shares(figures) == ["0: 1.00, 2: 1.00, 3: 0.10", "1: 3.00, 2: 3.00, 3: 0.30"]
}

test "a mistake that's rounded away goes no further" {
  expect shares([item(10.01, 10), derived(1, [0], step: :percent(10))]) == ["0: 0.01"]
}

test "a misprint has no share in a total that passes over it" {
  figures = [item(11, 10), derived(99, [0]), derived(1.10, [1], step: :percent(10))]
  expect shares(figures) == ["0: 1.00, 1: 1.00, 2: 0.10", "1: 88.00"]
}
