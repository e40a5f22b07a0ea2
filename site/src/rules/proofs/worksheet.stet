// What's true of a worksheet at each stage of filling it in.
part of worksheet

// What's to be added next. `on_line` is a line's discount or charge, by its place there.
spec type Stage =
  | line(Int)
  | on_line(Int, Int)
  | adjustment(Int)
  | after_basis(Int)
  | groups
  | net
  | gross
  | due
  | end

spec fn comes_before(role: Role, stage: Stage) -> Bool {
  match stage {
    :line(next) => line_of(role) is some(at) and at < next
    :on_line(line, next) => match role {
      :line_amount(at) => at <= line
      :line_basis(at, place) | :line_adjustment(at, place) =>
        at < line or (at == line and place < next)
      :line_net(at) => at < line
      else => false
    }
    :adjustment(next) => is_of_lines(role) or (role is :basis(at) | :adjustment(at) and at < next)
    :after_basis(next) => is_of_lines(role)
      or (role is :basis(at) and at <= next)
      or (role is :adjustment(at) and at < next)
    :groups =>
      is_of_lines(role) or role is :basis(_) | :adjustment(_) | :total(:discounts | :charges)
    :net => role is not :total(:net | :tax | :gross | :prepaid | :rounding | :due)
    :gross => role is not :total(:tax | :gross | :prepaid | :rounding | :due)
    :due => role is not :total(:prepaid | :rounding | :due)
    :end => true
  }
}

spec fn line_of(role: Role) -> Size? {
  if role is :line_amount(at) | :line_basis(at, _) | :line_adjustment(at, _) | :line_net(at) {
    at
  } else {
    none
  }
}

spec fn is_of_lines(role: Role) -> Bool { line_of(role) is not none or role == :total(:lines) }

spec fn has_reached(figures: [Figure], invoice: Invoice, stage: Stage) -> Bool {
  has_each_once = every role: Role {
    times_listed(figures, role) == Int(has_figure(invoice, role) and comes_before(role, stage))
  }

  // Only lines come before the sum of the lines.
  is_in_order = every at, figure in figures {
    if figure.role == :total(:lines) {
      every earlier in 0..at { line_of(figures[earlier].role) is not none }
    }
  }

  has_each_once and is_in_order and every figure in figures {
    comes_before(figure.role, stage) and is_labeled(figure, invoice)
  }
}

// The figures have the adjustments before `end`, and no others.
spec fn has_adjustments(figures: [Figure], invoice: Invoice, end: Int) -> Bool {
  0 <= end <= invoice.adjustments.size
    and (every at: Size { times_listed(figures, :adjustment(at)) == Int(at < end) })
    and every figure in figures {
      is_labeled(figure, invoice) and if figure.role is :adjustment(at) { at < end }
    }
}

spec fn are_within(operands: [Operand], figures: [Figure]) -> Bool {
  every operand in operands { operand.figure < figures.size }
}

spec fn is_operand_for(operand: Operand, role: Role, figures: [Figure]) -> Bool {
  not operand.is_subtracted and figures.get(operand.figure)?.role == role
}

// The operands are a line's amount, and then its discounts and charges before `place`.
spec fn is_line_so_far(
  operands: [Operand],
  figures: [Figure],
  invoice: Invoice,
  at: Size,
  place: Int,
) -> Bool {
  line = invoice.lines.get(at) else return false
  0 <= place <= line.adjustments.size
    and operands.size > 0
    and is_operand_for(operands[0], :line_amount(at), figures)
    and are_within(operands, figures)
    and every reading: Reading {
      operands_total(operands, figures, invoice, reading)
        == cents(invoice, :line_amount(at), reading) + on_line(line, place, reading)
    }
}

proof fn line_goes_on(
  operands: [Operand],
  next: Operand,
  earlier: [Figure],
  figures: [Figure],
  invoice: Invoice,
  at: Size,
  place: Size,
) {
  require is_line_so_far(operands, earlier, invoice, at, place)
  require earlier.size <= figures.size, figures[..earlier.size] == earlier
  require figures.get(next.figure)?.role == Role.line_adjustment(at, place)
  require invoice.lines.get(at) is some(line)
    and line.adjustments.get(place) is some(it)
    and next.is_subtracted == (it.kind == :discount)
  claim is_line_so_far(operands + [next], figures, invoice, at, place + 1)

  later_figures_change_nothing(operands, earlier, figures, invoice)
  prove every reading: Reading {
    on_line(invoice.lines[at], place + 1, reading)
      == on_line(invoice.lines[at], place, reading) + operand_cents(next, figures, invoice, reading)
  }
}

spec fn is_labeled(figure: Figure, invoice: Invoice) -> Bool {
  has_figure(invoice, figure.role)
    and is_as_stated(figure, invoice)
    and (figure.role != :total(:lines) or figure.formula.operation == :sum)
    and figure.taxed_at == rate_for(invoice, figure.role)
    and figure.is_deducted
      == (figure.role == :total(:discounts)
        or (figure.role is :adjustment(at) and invoice.adjustments.get(at)?.kind == :discount))
}

spec fn rate_for(invoice: Invoice, role: Role) -> Percent? {
  lines_share_a_rate = every line in invoice.lines { line.rate == invoice.lines[0].rate }
  match role {
    :line_net(at) if not lines_share_a_rate => invoice.lines.get(at)?.rate
    :total(:lines) if lines_share_a_rate => invoice.lines.first()?.rate
    :adjustment(at) => invoice.adjustments.get(at)?.rate
    else => none
  }
}

proof fn rates_are_the_invoices(items: [Figure], invoice: Invoice) {
  require has_reached(items, invoice, :groups)
  claim every rate: Percent {
    is_in_use(rate, items, invoice.tax_groups) == has_rate(invoice, rate)
  }

  prove times_listed(items, :total(:lines)) == 1
  prove every at, line in invoice.lines {
    any item in items { item.taxed_at == line.rate }
  } by {
    prove times_listed(items, :line_net(at)) == 1
  }

  prove every at, adjustment in invoice.adjustments {
    any item in items { item.taxed_at == adjustment.rate }
  } by {
    prove times_listed(items, :adjustment(at)) == 1
  }
}
