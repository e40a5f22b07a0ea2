// What's true of a worksheet at each stage of filling it in.
part of worksheet

// What's to be added next.
spec type Stage = line(Int) | adjustment(Int) | groups | totals | end

spec fn comes_before(role: Role, stage: Stage) -> Bool {
  match role {
    :line_amount(at) | :line_basis(at, _) | :line_adjustment(at, _) | :line_net(at) => if stage
        is :line(next) {
      at < next
    } else {
      true
    }
    :total(:lines) => stage is not :line(_)
    :basis(at) | :adjustment(at) => if stage is :adjustment(next) {
      at < next
    } else {
      stage is not :line(_)
    }
    :total(:discounts | :charges) => stage is :groups | :totals | :end
    :tax_base(_) | :tax(_) => stage is :totals | :end
    :total(_) => stage is :end
  }
}

spec fn has_reached(figures: [Figure], invoice: Invoice, stage: Stage) -> Bool {
  has_each_once = every role: Role {
    times_listed(figures, role) == Int(has_figure(invoice, role) and comes_before(role, stage))
  }

  // Only lines come before the sum of the lines.
  is_in_order = every at, figure in figures {
    if figure.role == :total(:lines) {
      every earlier in 0..at {
        comes_before(figures[earlier].role, :line(invoice.lines.size))
      }
    }
  }

  has_each_once and is_in_order and every figure in figures {
    comes_before(figure.role, stage) and is_labeled(figure, invoice)
  }
}

spec fn is_labeled(figure: Figure, invoice: Invoice) -> Bool {
  has_figure(invoice, figure.role)
    and is_as_stated(figure, invoice)
    and (figure.role != :total(:lines) or figure.formula.step == :sum)
    and figure.taxed_at == rate_for(invoice, figure.role)
    and figure.is_deducted
      == (figure.role == :total(:discounts)
        or (figure.role is :adjustment(at) and invoice.adjustments.get(at)?.kind == :discount))
}

spec fn rate_for(invoice: Invoice, role: Role) -> Percent? {
  has_one_rate = every line in invoice.lines { line.rate == invoice.lines[0].rate }
  match role {
    :line_net(at) if not has_one_rate => invoice.lines.get(at)?.rate
    :total(:lines) if has_one_rate => invoice.lines.first()?.rate
    :adjustment(at) => invoice.adjustments.get(at)?.rate
    else => none
  }
}

proof fn rates_are_the_invoices(items: [Figure], invoice: Invoice) {
  require has_reached(items, invoice, :adjustment(invoice.adjustments.size))
  claim every rate: Percent {
    is_in_use(rate, items, invoice.tax_groups) == has_rate(invoice, rate)
  }

  prove times_listed(items, :total(:lines)) == 1
  prove every at, line in invoice.lines {
    any item in items { item.taxed_at == line.rate }
  } by {
    prove times_listed(items, :line_net(at)) == 1
  }

  prove every at, adjustment in invoice.adjustments {
    any item in items { item.taxed_at == adjustment.rate }
  } by {
    prove times_listed(items, :adjustment(at)) == 1
  }
}
