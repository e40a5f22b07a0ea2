// Tax is figured once for each rate, on the combined base of all that's taxed at that rate.
import ./figure { Figure, Role }
import ./formula { Formula, Operand }
import ./invoice { Amount, TaxGroup }
import ./money { Percent }
import ./statement { repeats, times_listed }

// Returns a base and then a tax for each rate. They're meant to come straight after `items`.
// `more_ways` has any ways to a rate's base besides adding up its items.
pub fn tax_figures(
  items: [Figure],
  groups: Map<Percent, TaxGroup>,
  more_ways: Map<Percent, List<List<Operand>>> = Map(),
) -> List<Figure> {
  claim every at in 0..result.size {
    if result[at].role is :tax(rate) {
      at >= 1
        and is_base(result[at - 1], rate, items)
        and is_percent_of(result[at].formula, rate, items.size + at - 1)
    }
  }

  // A rate that's stated or in use has one base and one tax, and there's nothing else. So nothing
  // escapes tax or is taxed twice, even if the invoice has no group for its rate.
  claim every role: Role {
    times_listed(result, role)
      == Int(role is :tax_base(rate) | :tax(rate) and is_in_use(rate, items, groups))
  }

  claim every figure in result { is_from_group(figure, groups) }

  claim every figure in result {
    if figure.role is :tax_base(rate) {
      is_base(figure, rate, items) and has_other_ways(figure, more_ways.get(rate) else [], items)
    } else {
      figure.other_ways.is_empty()
    }
  }

  var figures = List<Figure>()
  rates = rates_in_use(items, groups)
  for rate in rates {
    invariant every role: Role {
      is_done = role is :tax_base(other) | :tax(other) and rates.has(other) and not _rest.has(other)
      times_listed(figures, role) == Int(is_done)
    }

    group = groups.get(rate)
    base = Operand { figure: items.size + figures.size }
    combined = Formula { operation: :sum, operands: taxed_operands(items, rate) }
    other_ways = line_by_line(combined.operands, items) + (more_ways.get(rate) else [])
    figures.push(Figure { ..group_figure(:tax_base(rate), group?.base, combined), other_ways })
    figures.push(group_figure(:tax(rate), group?.tax, Formula {
      operation: :percent(rate),
      operands: [base],
    }))
  }

  figures
}

pub spec fn is_in_use(rate: Percent, items: [Figure], groups: Map<Percent, TaxGroup>) -> Bool {
  groups.has(rate) or any item in items { item.taxed_at == rate }
}

pub spec fn is_from_group(figure: Figure, groups: Map<Percent, TaxGroup>) -> Bool {
  figure.taxed_at is none and not figure.is_deducted and match figure.role {
    :tax_base(rate) => repeats(figure, groups.get(rate)?.base)
    :tax(rate) => repeats(figure, groups.get(rate)?.tax)
    else => false
  }
}

pub spec fn is_base(figure: Figure, rate: Percent, items: [Figure]) -> Bool {
  figure.role == :tax_base(rate)
    and figure.formula.operation == :sum
    and counts_each_once(figure.formula.operands, items, item => item.taxed_at == rate)
}

pub spec fn has_other_ways(base: Figure, more: [List<Operand>], items: [Figure]) -> Bool {
  count = base.other_ways.size - more.size
  count >= 0
    and is_line_by_line(base.other_ways[..count], base.formula.operands, items)
    and base.other_ways[count..] == more
}

pub spec fn counts_each_once(
  operands: [Operand],
  items: [Figure],
  is_part: fn(Figure) -> Bool,
) -> Bool {
  has_no_others = every operand in operands {
    operand.figure < items.size and is_part(items[operand.figure])
  }

  has_none_twice = every at in 1..operands.size { operands[at - 1].figure < operands[at].figure }
  has_all = every at in 0..items.size {
    if is_part(items[at]) {
      operands.has(Operand { figure: at, is_subtracted: items[at].is_deducted })
    }
  }

  has_no_others and has_none_twice and has_all
}

pub spec fn is_percent_of(formula: Formula, rate: Percent, base: Int) -> Bool {
  formula.operation == :percent(rate)
    and formula.operands is [operand]
    and operand.figure == base
    and not operand.is_subtracted
}

fn taxed_operands(items: [Figure], rate: Percent) -> List<Operand> {
  claim counts_each_once(result, items, item => item.taxed_at == rate)

  var operands = List<Operand>()
  for at, item in items {
    if item.taxed_at == rate {
      operands.push(Operand { figure: at, is_subtracted: item.is_deducted })
    }
  }

  operands
}

// If the operands begin with the sum of the lines, there's another way, with the lines in its
// place.
pub fn line_by_line(operands: [Operand], items: [Figure]) -> List<List<Operand>> {
  claim is_line_by_line(result, operands, items)

  first = items[(operands.first() else return []).figure]
  if first.role == :total(:lines) { [first.formula.operands + operands[1..]] } else { [] }
}

pub spec fn is_line_by_line(others: [List<Operand>], operands: [Operand], items: [Figure]) -> Bool {
  if operands is [first, ..]
      and items.get(first.figure) is some(sum)
      and sum.role == :total(:lines) {
    others is [lines] and lines == sum.formula.operands + operands[1..]
  } else {
    others.is_empty()
  }
}

fn rates_in_use(items: [Figure], groups: Map<Percent, TaxGroup>) -> Set<Percent> {
  claim every rate: Percent { result.has(rate) == is_in_use(rate, items, groups) }

  var rates = Set.of(groups.keys())
  for item in items {
    if item.taxed_at is some(rate) { rates.add(rate) }
  }

  rates
}

fn group_figure(role: Role, amount: Amount?, formula: Formula) -> Figure {
  match amount {
    some(it) => Figure { role, stated: it.value, formula, presence: :stated(it.source) }
    none => Figure { role, stated: 0, formula, presence: :missing }
  }
}
