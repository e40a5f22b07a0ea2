// Each figure's formula gives what arithmetic.stet says of that step.
part of worksheet

// Which of a figure's formulas is for which way. This says as much as `is_faithful`, without
// leaving the prover to look for them.
spec fn has_its_ways(figure: Figure, earlier: [Figure], invoice: Invoice) -> Bool {
  figure.other_ways.size is 0 | 1 | 3
    and ((every way: Way {
      gives(formula_for(figure, way.by_subtotals, way.by_sums), figure.role, way, earlier, invoice)
    })
      or every way: Way {
        gives(
          formula_for(figure, not way.by_subtotals, way.by_sums),
          figure.role,
          way,
          earlier,
          invoice,
        )
      })
}

spec fn formula_for(figure: Figure, is_first: Bool, by_sums: Bool) -> Formula {
  operation = figure.formula.operation
  if by_sums and figure.other_ways.size == 3 {
    Formula { operation, operands: figure.other_ways[if is_first { 1 } else { 2 }] }
  } else if is_first or figure.other_ways.is_empty() {
    figure.formula
  } else {
    Formula { operation, operands: figure.other_ways[0] }
  }
}

proof fn ways_are_faithful(figure: Figure, earlier: [Figure], invoice: Invoice) {
  require has_its_ways(figure, earlier, invoice)
  claim is_faithful(figure, earlier, invoice)

  formulas = formulas_of(figure)
  is_turned = not every way: Way {
    gives(formula_for(figure, way.by_subtotals, way.by_sums), figure.role, way, earlier, invoice)
  }

  prove every way: Way {
    any formula in formulas { gives(formula, figure.role, way, earlier, invoice) }
  } by {
    is_first = way.by_subtotals != is_turned
    at = if figure.other_ways.is_empty() {
      0
    } else {
      Int(not is_first) + if way.by_sums and figure.other_ways.size == 3 { 2 } else { 0 }
    }

    prove formulas[at] == formula_for(figure, is_first, way.by_sums)
    prove gives(formulas[at], figure.role, way, earlier, invoice)
  }

  prove every at, formula in formulas {
    any way: Way { gives(formula, figure.role, way, earlier, invoice) }
  } by {
    taken = Way { by_subtotals: (at is 0 | 2) != is_turned, by_sums: at >= 2 }
    prove formula == formula_for(figure, at is 0 | 2, at >= 2)
    prove gives(formula, figure.role, taken, earlier, invoice)
  }
}

// The operands name only these figures, and add up to the pile.
spec fn adds_pile(operands: [Operand], figures: [Figure], pile: Pile, invoice: Invoice) -> Bool {
  (every operand in operands { operand.figure < figures.size }) and every reading: Reading {
    operands_total(operands, figures, invoice, reading)
      == pile_total(figures, pile, invoice, reading)
  }
}

proof fn operands_add_pile(operands: [Operand], figures: [Figure], pile: Pile, invoice: Invoice) {
  require counts_each_once(operands, figures, figure => is_in(figure, pile))
  claim adds_pile(operands, figures, pile, invoice)

  operands_add_pile_up_to(operands, operands.size, figures, figures.size, pile, invoice, :stated)
  operands_add_pile_up_to(operands, operands.size, figures, figures.size, pile, invoice, :correct)
}

proof fn operands_add_pile_up_to(
  operands: [Operand],
  count: Int,
  figures: [Figure],
  end: Int,
  pile: Pile,
  invoice: Invoice,
  reading: Reading,
) {
  require counts_each_once(operands, figures, figure => is_in(figure, pile))
  require 0 <= count <= operands.size, 0 <= end <= figures.size
  require every at, operand in operands { (at < count) == (operand.figure < end) }
  decreases end
  claim operands_total(operands[..count], figures, invoice, reading)
    == pile_total(figures[..end], pile, invoice, reading)

  if end > 0 {
    operands_add_pile_up_to(
      operands,
      count - Int(is_in(figures[end - 1], pile)),
      figures,
      end - 1,
      pile,
      invoice,
      reading,
    )
  }
}

proof fn later_figures_change_nothing(
  operands: [Operand],
  earlier: [Figure],
  figures: [Figure],
  invoice: Invoice,
) {
  require earlier.size <= figures.size, figures[..earlier.size] == earlier
  require every operand in operands { operand.figure < earlier.size }
  claim every reading: Reading {
    operands_total(operands, figures, invoice, reading)
      == operands_total(operands, earlier, invoice, reading)
  }
}

// What's in a pile beside the lines at a rate.
spec fn beside_goods(pile: Pile, invoice: Invoice, stage: Stage, reading: Reading) -> Int {
  match pile {
    :taxed(rate) =>
      adjustments_before(invoice, rate, adjustments_done(stage, invoice) else 0, reading)
    :items(_, _) => summed_adjustments(invoice, reading)
    else => 0
  }
}

// The operands add up a pile that has the lines at a rate, and the other way, if any, takes those
// one by one.
proof fn pile_has_both_ways(
  operands: [Operand],
  others: [List<Operand>],
  figures: [Figure],
  invoice: Invoice,
  stage: Stage,
  rate: Percent,
  pile: Pile,
) {
  require has_reached(figures, invoice, stage), are_faithful(figures, invoice)
  require adjustments_done(stage, invoice) is not none
  require pile == :goods(rate)
    or pile == :taxed(rate)
    or (pile == items_of(invoice) and stage == :groups and is_only_rate(invoice, rate))
  require counts_each_once(operands, figures, figure => is_in(figure, pile))
  require is_line_by_line(others, operands, figures)
  claim others.size == Int(is_only_rate(invoice, rate))
  claim are_within(operands, figures) and every reading: Reading {
    operands_total(operands, figures, invoice, reading)
      == goods_at(invoice, rate, true, reading) + beside_goods(pile, invoice, stage, reading)
  }

  claim if others is [lines] {
    are_within(lines, figures) and every reading: Reading {
      operands_total(lines, figures, invoice, reading)
        == lines_at(invoice, rate, reading) + beside_goods(pile, invoice, stage, reading)
    }
  }

  operands_add_pile(operands, figures, pile, invoice)
  lines_replace_their_sum(others, operands, figures, invoice, stage, rate, pile)
  match pile {
    :goods(_) => goods_add_up(figures, invoice, stage, rate)
    :taxed(_) =>
      taxed_items_add_up(figures, invoice, stage, adjustments_done(stage, invoice) else 0, rate)
    else => items_add_up(figures, invoice, stage)
  }
}

proof fn lines_replace_their_sum(
  others: [List<Operand>],
  operands: [Operand],
  figures: [Figure],
  invoice: Invoice,
  stage: Stage,
  rate: Percent,
  pile: Pile,
) {
  require has_reached(figures, invoice, stage), are_faithful(figures, invoice)
  require comes_before(:total(:lines), stage)
  require pile == :goods(rate)
    or pile == :taxed(rate)
    or (pile is :items(_, _) and is_only_rate(invoice, rate))
  require counts_each_once(operands, figures, figure => is_in(figure, pile))
  require is_line_by_line(others, operands, figures)
  claim others.size == Int(is_only_rate(invoice, rate))
  claim if others is [lines] {
    (every operand in lines { operand.figure < figures.size }) and every reading: Reading {
      operands_total(lines, figures, invoice, reading) - lines_at(invoice, rate, reading)
        == operands_total(operands, figures, invoice, reading)
          - cents(invoice, :total(:lines), reading)
    }
  }

  if is_only_rate(invoice, rate)
      and figures.find_where(it => it.role == :total(:lines)) is some(sum) {
    prove operands.has(Operand { figure: sum })
    prove every operand in operands { operands[0].figure <= operand.figure }
    prove operands[0].figure == sum
  }

  if not others.is_empty() {
    at = operands[0].figure
    sum_adds_the_lines(figures[at], figures[..at], invoice)
    later_figures_change_nothing(figures[at].formula.operands, figures[..at], figures, invoice)
    prove every reading: Reading {
      lines_at(invoice, rate, reading) == all_lines(invoice, reading)
    }
  }
}

proof fn sum_adds_the_lines(figure: Figure, earlier: [Figure], invoice: Invoice) {
  require is_faithful(figure, earlier, invoice),
    figure.role == :total(:lines),
    figure.formula.operation == :sum
  claim are_within(figure.formula.operands, earlier) and every reading: Reading {
    operands_total(figure.formula.operands, earlier, invoice, reading)
      == all_lines(invoice, reading)
  }
}

// A base has two more ways if it may use the sums, and otherwise those would make no difference.
spec fn are_ways_by_sums(
  ways: [List<Operand>],
  items: [Figure],
  invoice: Invoice,
  rate: Percent,
) -> Bool {
  if ways.is_empty() {
    return not has_one_rate(invoice, rate)
      or (invoice.totals.discounts is none and invoice.totals.charges is none)
  }

  ways.size == 2
    and has_one_rate(invoice, rate)
    and are_within(ways[0], items)
    and are_within(ways[1], items)
    and every reading: Reading {
      operands_total(ways[0], items, invoice, reading)
          == goods_at(invoice, rate, true, reading) + summed_adjustments(invoice, reading)
        and operands_total(ways[1], items, invoice, reading)
          == goods_at(invoice, rate, false, reading) + summed_adjustments(invoice, reading)
    }
}

proof fn taxes_are_faithful(
  items: [Figure],
  taxes: [Figure],
  more_ways: Map<Percent, List<List<Operand>>>,
  invoice: Invoice,
) {
  require has_reached(items, invoice, :groups), are_faithful(items, invoice)
  require every rate: Percent {
    are_ways_by_sums(more_ways.get(rate) else [], items, invoice, rate)
  }

  require every at in 0..taxes.size { is_group_figure(items, taxes, more_ways, at) }
  claim are_faithful(items + taxes, invoice)

  prove every at, figure in taxes { is_faithful(figure, items + taxes[..at], invoice) } by {
    prove is_group_figure(items, taxes, more_ways, at)
    if figure.role is :tax_base(rate) {
      base_has_its_ways(
        figure,
        more_ways.get(rate) else [],
        items,
        items + taxes[..at],
        invoice,
        rate,
      )
    }

    ways_are_faithful(figure, items + taxes[..at], invoice)
  }
}

spec fn is_group_figure(
  items: [Figure],
  taxes: [Figure],
  more_ways: Map<Percent, List<List<Operand>>>,
  at: Int,
) -> Bool {
  figure = taxes.get(at) else return false
  match figure.role {
    :tax_base(rate) =>
      is_base(figure, rate, items) and has_other_ways(figure, more_ways.get(rate) else [], items)
    :tax(rate) => at >= 1
      and taxes[at - 1].role == :tax_base(rate)
      and is_percent_of(figure.formula, rate, items.size + at - 1)
      and figure.other_ways.is_empty()
    else => false
  }
}

proof fn base_has_its_ways(
  base: Figure,
  more: [List<Operand>],
  items: [Figure],
  earlier: [Figure],
  invoice: Invoice,
  rate: Percent,
) {
  require has_reached(items, invoice, :groups), are_faithful(items, invoice)
  require is_base(base, rate, items),
    has_other_ways(base, more, items),
    are_ways_by_sums(more, items, invoice, rate)
  require items.size <= earlier.size, earlier[..items.size] == items
  claim has_its_ways(base, earlier, invoice)

  by_lines = base.other_ways[..base.other_ways.size - more.size]
  pile_has_both_ways(base.formula.operands, by_lines, items, invoice, :groups, rate, :taxed(rate))
  prove every way: Way {
    gives(formula_for(base, way.by_subtotals, way.by_sums), base.role, way, earlier, invoice)
  } by {
    formula = formula_for(base, way.by_subtotals, way.by_sums)
    prove gives(formula, base.role, way, items, invoice) by {
      if more.is_empty() and has_one_rate(invoice, rate) { one_rate_has_all(invoice, rate) }
    }

    later_figures_change_nothing(formula.operands, items, earlier, invoice)
  }
}
