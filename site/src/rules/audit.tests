import ../testing/bare_figures { derived, item }

fn verdicts(figures: [Figure]) -> List<Verdict> {
  Audit(figures).entries.map(entry => entry.verdict)
}

test "a total that adds a wrong figure correctly only carries it" {
  expect verdicts([item(11, 10), item(5, 5), derived(16, [0, 1])]) == [:mistake, :right, :carried]
}

test "a total that adds a wrong figure wrongly is a second mistake" {
  audit = Audit([item(11, 10), item(5, 5), derived(26, [0, 1])])
  expect audit.mistakes() == [0, 2]
  expect audit.entries[2].difference() == 11 and audit.entries[2].own_error() == 10
}

test "a total that's right isn't blamed for a misprint above it" {
  expect verdicts([item(11, 10), item(5, 5), derived(15, [0, 1])]) == [:mistake, :right, :right]
}

test "a total that passes over a misprint, and carries an earlier mistake, isn't a third one" {
  figures = [item(11, 10), derived(99, [0]), derived(1.10, [1], operation: :percent(10))]
  expect verdicts(figures) == [:mistake, :mistake, :carried]
}

test "two mistakes that cancel out are both reported" {
  expect verdicts([item(11, 10), item(4, 5), derived(15, [0, 1])]) == [:mistake, :mistake, :right]
}

test "a total that's too large is refused" {
  expect Audit([item(999_999_999_999, 1), item(1, 1), derived(2, [0, 1])]) fails TooLarge {}
}

test "a total may skip a subtotal that has more digits than the format allows" {
  subtotal = Figure {
    ..derived(2, [2]),
    other_ways: [[Operand { figure: 0 }, Operand { figure: 1 }]],
  }

  lines = [item(600_000_000_000, 1), item(600_000_000_000, 1), item(2, 2)]
  figures = lines[..] + [subtotal, derived(120_000_000_000, [3], operation: :percent(10))]
  expect verdicts(figures) == [:mistake, :mistake, :right, :right, :carried]
}

test "a figure may take any of its ways, and a later one may skip it by any" {
  way = each(0..3)
  lines = [item(11, 10), item(12, 10), item(13, 10)]
  stated = lines[way].stated
  total = Figure {
    ..derived(stated, [0]),
    other_ways: [[Operand { figure: 1 }], [Operand { figure: 2 }]],
  }

  shown = Audit(lines[..] + [total]).entries[3]
  expect shown.verdict == :carried and shown.figure.formula.operands == [Operand { figure: way }]
  expect verdicts(lines[..] + [Figure { ..total, stated: 99 }, derived(stated, [3])])[3..]
    == [:mistake, :carried]
}
