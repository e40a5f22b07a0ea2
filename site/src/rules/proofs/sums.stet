// A sum over a worksheet's figures is the same as one over the invoice's own lists.
part of worksheet

// The figures that go into one of the invoice's sums.
spec type Pile =
  | lines
  | goods(Percent)
  | extras(Percent)
  | kind(AdjustmentKind)
  | taxed(Percent)
  | items(has_discounts: Bool, has_charges: Bool)
  | bases
  | taxes

spec fn is_in(figure: Figure, pile: Pile) -> Bool {
  match pile {
    :lines => figure.role is :line_net(_)
    :goods(rate) => figure.taxed_at == rate and figure.role is not :adjustment(_)
    :extras(rate) => figure.taxed_at == rate and figure.role is :adjustment(_)
    :kind(kind) => figure.role is :adjustment(_) and figure.is_deducted == (kind == :discount)
    :taxed(rate) => figure.taxed_at == rate
    :items(has_discounts, has_charges) => figure.role is :total(:lines | :discounts | :charges)
      or (figure.role is :adjustment(_)
        and not if figure.is_deducted { has_discounts } else { has_charges })
    :bases => figure.role is :tax_base(_)
    :taxes => figure.role is :tax(_)
  }
}

spec fn items_of(invoice: Invoice) -> Pile {
  :items(invoice.totals.discounts is not none, invoice.totals.charges is not none)
}

// How many adjustments there are at a stage that's past the lines and not past the groups.
spec fn adjustments_done(stage: Stage, invoice: Invoice) -> Int? {
  match stage {
    :adjustment(next) if 0 <= next <= invoice.adjustments.size => next
    :groups => invoice.adjustments.size
    else => none
  }
}

spec fn weight(figure: Figure, pile: Pile, invoice: Invoice, reading: Reading) -> Int {
  if not is_in(figure, pile) { return 0 }
  amount = cents(invoice, figure.role, reading)
  if figure.is_deducted { -amount } else { amount }
}

spec fn pile_total(figures: [Figure], pile: Pile, invoice: Invoice, reading: Reading) -> Int {
  figures.sum(figure => weight(figure, pile, invoice, reading))
}

// Two sums are equal if each item has just one figure, which counts the same, and no other figure
// counts. `role_at` and `place_of` lead from one to the other.
proof fn sum_by_role<T>(
  figures: [Figure],
  of_figure: fn(Figure) -> Int,
  items: [T],
  of_item: fn(T) -> Int,
  role_at: fn(Int) -> Role,
  place_of: fn(Role) -> Int?,
) {
  require every at in 0..items.size {
    times_listed(figures, role_at(at)) == 1 and place_of(role_at(at)) == at
  }

  require every figure in figures {
    match place_of(figure.role) {
      some(at) => 0 <= at < items.size
        and figure.role == role_at(at)
        and of_figure(figure) == of_item(items[at])
      none => of_figure(figure) == 0
    }
  }

  decreases items.size
  claim figures.sum(of_figure) == items.sum(of_item)

  if items.size > 0
      and figures.find_where(it => it.role == role_at(items.size - 1)) is some(found) {
    sum_by_role(
      figures.without(found),
      of_figure,
      items[..items.size - 1],
      of_item,
      role_at,
      place_of,
    )
  }
}

proof fn lines_add_up(figures: [Figure], invoice: Invoice, stage: Stage) {
  require has_reached(figures, invoice, stage), stage == :line(invoice.lines.size)
  claim every reading: Reading {
    pile_total(figures, :lines, invoice, reading) == all_lines(invoice, reading)
  } by {
    sum_by_role(
      figures,
      figure => weight(figure, :lines, invoice, reading),
      invoice.lines,
      line => line_net(line, reading),
      at => :line_net(Size.of(at) else 0),
      role => if role is :line_net(at) { some(at) } else { none },
    )
  }
}

proof fn goods_add_up(figures: [Figure], invoice: Invoice, stage: Stage, rate: Percent) {
  require has_reached(figures, invoice, stage), comes_before(:total(:lines), stage)
  claim every reading: Reading {
    pile_total(figures, :goods(rate), invoice, reading) == goods_at(invoice, rate, true, reading)
  } by {
    if every line in invoice.lines { line.rate == invoice.lines[0].rate } {
      one_figure_counts(
        figures,
        :total(:lines),
        figure => weight(figure, :goods(rate), invoice, reading),
        goods_at(invoice, rate, true, reading),
      )
    } else {
      sum_by_role(
        figures,
        figure => weight(figure, :goods(rate), invoice, reading),
        invoice.lines,
        line => if line.rate == rate { line_net(line, reading) } else { 0 },
        at => :line_net(Size.of(at) else 0),
        role => if role is :line_net(at) { some(at) } else { none },
      )
    }
  }
}

proof fn one_figure_counts(
  figures: [Figure],
  role: Role,
  of_figure: fn(Figure) -> Int,
  amount: Int,
) {
  require every figure in figures {
    of_figure(figure) == if figure.role == role { amount } else { 0 }
  }

  claim figures.sum(of_figure) == times_listed(figures, role) * amount
}

proof fn taxed_items_add_up(
  figures: [Figure],
  invoice: Invoice,
  stage: Stage,
  end: Int,
  rate: Percent,
) {
  require has_reached(figures, invoice, stage), adjustments_done(stage, invoice) == end
  claim every reading: Reading {
    pile_total(figures, :taxed(rate), invoice, reading)
      == goods_at(invoice, rate, true, reading) + adjustments_before(invoice, rate, end, reading)
  } by {
    goods_add_up(figures, invoice, stage, rate)
    sum_by_role(
      figures,
      figure => weight(figure, :extras(rate), invoice, reading),
      range_list(0, end),
      at => if invoice.adjustments.get(at)?.rate == rate {
        signed_amount(invoice, at, reading)
      } else {
        0
      },
      at => :adjustment(Size.of(at) else 0),
      role => if role is :adjustment(at) { some(at) } else { none },
    )
    sum_splits(
      figures,
      figure => weight(figure, :taxed(rate), invoice, reading),
      figure => weight(figure, :goods(rate), invoice, reading),
      figure => weight(figure, :extras(rate), invoice, reading),
    )
  }
}

proof fn sum_splits<T>(items: [T], whole: fn(T) -> Int, first: fn(T) -> Int, second: fn(T) -> Int) {
  require every item in items { whole(item) == first(item) + second(item) }
  claim items.sum(whole) == items.sum(first) + items.sum(second)
}

proof fn kind_adds_up(figures: [Figure], invoice: Invoice, kind: AdjustmentKind) {
  require has_adjustments(figures, invoice, invoice.adjustments.size)
  claim every reading: Reading {
    pile_total(figures, :kind(kind), invoice, reading)
      == signed(kind, adjustments_of(invoice, kind, reading))
  } by {
    places = range_list(0, invoice.adjustments.size)
    sum_by_role(
      figures,
      figure => weight(figure, :kind(kind), invoice, reading),
      places,
      at => if invoice.adjustments.get(at)?.kind == kind {
        signed_amount(invoice, at, reading)
      } else {
        0
      },
      at => :adjustment(Size.of(at) else 0),
      role => if role is :adjustment(at) { some(at) } else { none },
    )
    cases kind
  }
}

proof fn items_add_up(figures: [Figure], invoice: Invoice, stage: Stage) {
  require has_reached(figures, invoice, stage), stage is :groups | :net
  claim every reading: Reading {
    pile_total(figures, items_of(invoice), invoice, reading)
      == cents(invoice, :total(:lines), reading) + summed_adjustments(invoice, reading)
  } by {
    lines = cents(invoice, :total(:lines), reading)
    one_figure_counts(
      figures,
      :total(:lines),
      figure => if figure.role == :total(:lines) { lines } else { 0 },
      lines,
    )
    sum_or_parts_add_up(figures, invoice, stage, :discount, reading)
    sum_or_parts_add_up(figures, invoice, stage, :charge, reading)
    sum_splits(
      figures,
      figure => share_of(figure, :discount, invoice, reading)
        + share_of(figure, :charge, invoice, reading),
      figure => share_of(figure, :discount, invoice, reading),
      figure => share_of(figure, :charge, invoice, reading),
    )
    sum_splits(
      figures,
      figure => weight(figure, items_of(invoice), invoice, reading),
      figure => if figure.role == :total(:lines) { lines } else { 0 },
      figure => share_of(figure, :discount, invoice, reading)
        + share_of(figure, :charge, invoice, reading),
    )
  }
}

spec fn sum_for(kind: AdjustmentKind) -> Role {
  if kind == :discount { :total(:discounts) } else { :total(:charges) }
}

// What a figure adds to the net total, as the sum of one kind or else as a part of that.
spec fn share_of(figure: Figure, kind: AdjustmentKind, invoice: Invoice, reading: Reading) -> Int {
  if not has_figure(invoice, sum_for(kind)) { return weight(figure, :kind(kind), invoice, reading) }
  if figure.role == sum_for(kind) {
    signed(kind, cents(invoice, sum_for(kind), reading))
  } else {
    0
  }
}

proof fn sum_or_parts_add_up(
  figures: [Figure],
  invoice: Invoice,
  stage: Stage,
  kind: AdjustmentKind,
  reading: Reading,
) {
  require has_reached(figures, invoice, stage), stage is :groups | :net
  claim figures.sum(figure => share_of(figure, kind, invoice, reading))
    == signed(kind, sum_or_parts(invoice, sum_for(kind), kind, reading))

  if has_figure(invoice, sum_for(kind)) {
    one_figure_counts(
      figures,
      sum_for(kind),
      figure => share_of(figure, kind, invoice, reading),
      signed(kind, cents(invoice, sum_for(kind), reading)),
    )
  } else {
    kind_adds_up(figures, invoice, kind)
  }
}

proof fn groups_add_up(figures: [Figure], invoice: Invoice, stage: Stage) {
  require has_reached(figures, invoice, stage), stage is :net | :gross
  claim every reading: Reading {
    pile_total(figures, :bases, invoice, reading) == all_bases(invoice, reading)
      and pile_total(figures, :taxes, invoice, reading) == all_taxes(invoice, reading)
  } by {
    rates = rates_of(invoice)
    sum_by_role(
      figures,
      figure => weight(figure, :bases, invoice, reading),
      rates,
      rate => cents(invoice, :tax_base(rate), reading),
      at => :tax_base(rates.get(at) else 0),
      role => if role is :tax_base(rate) { rates.find(rate) } else { none },
    )
    sum_by_role(
      figures,
      figure => weight(figure, :taxes, invoice, reading),
      rates,
      rate => cents(invoice, :tax(rate), reading),
      at => :tax(rates.get(at) else 0),
      role => if role is :tax(rate) { rates.find(rate) } else { none },
    )
  }
}
