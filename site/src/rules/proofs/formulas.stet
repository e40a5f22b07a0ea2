// Each figure's formula gives what arithmetic.stet says of that step.
part of worksheet

// The terms name only these figures, and add up to the pile.
spec fn adds_pile(terms: [Term], figures: [Figure], pile: Pile, invoice: Invoice) -> Bool {
  (every term in terms { term.figure < figures.size }) and every reading: Reading {
    terms_total(terms, figures, invoice, reading) == pile_total(figures, pile, invoice, reading)
  }
}

proof fn terms_add_pile(terms: [Term], figures: [Figure], pile: Pile, invoice: Invoice) {
  require counts_each_once(terms, figures, figure => is_in(figure, pile))
  claim adds_pile(terms, figures, pile, invoice)

  terms_add_pile_up_to(terms, terms.size, figures, figures.size, pile, invoice, :stated)
  terms_add_pile_up_to(terms, terms.size, figures, figures.size, pile, invoice, :correct)
}

proof fn terms_add_pile_up_to(
  terms: [Term],
  count: Int,
  figures: [Figure],
  end: Int,
  pile: Pile,
  invoice: Invoice,
  reading: Reading,
) {
  require counts_each_once(terms, figures, figure => is_in(figure, pile))
  require 0 <= count <= terms.size, 0 <= end <= figures.size
  require every at, term in terms { (at < count) == (term.figure < end) }
  decreases end
  claim terms_total(terms[..count], figures, invoice, reading)
    == pile_total(figures[..end], pile, invoice, reading)

  if end > 0 {
    terms_add_pile_up_to(
      terms,
      count - Int(is_in(figures[end - 1], pile)),
      figures,
      end - 1,
      pile,
      invoice,
      reading,
    )
  }
}

proof fn later_figures_change_nothing(
  terms: [Term],
  earlier: [Figure],
  figures: [Figure],
  invoice: Invoice,
) {
  require earlier.size <= figures.size, figures[..earlier.size] == earlier
  require every term in terms { term.figure < earlier.size }
  claim every reading: Reading {
    terms_total(terms, figures, invoice, reading) == terms_total(terms, earlier, invoice, reading)
  }
}

proof fn lines_replace_their_sum(
  others: [List<Term>],
  terms: [Term],
  figures: [Figure],
  invoice: Invoice,
  next: Int,
  rate: Percent,
  pile: Pile,
) {
  require has_reached(figures, invoice, :adjustment(next)), are_faithful(figures, invoice)
  require pile == :goods(rate) or pile == :taxed(rate)
  require counts_each_once(terms, figures, figure => is_in(figure, pile))
  require is_line_by_line(others, terms, figures)
  claim (not others.is_empty()) == is_only_rate(invoice, rate)
  claim if others is [lines] {
    (every term in lines { term.figure < figures.size }) and every reading: Reading {
      terms_total(lines, figures, invoice, reading) - lines_at(invoice, rate, reading)
        == terms_total(terms, figures, invoice, reading) - cents(invoice, :total(:lines), reading)
    }
  }

  prove times_listed(figures, :total(:lines)) == 1

  if is_only_rate(invoice, rate)
      and figures.find_where(it => it.role == :total(:lines)) is some(sum) {
    prove terms.has(Term { figure: sum })
    prove every term in terms { terms[0].figure <= term.figure }
    prove terms[0].figure == sum
  }

  if not others.is_empty() {
    at = terms[0].figure
    prove is_faithful(figures[at], figures[..at], invoice)
    prove gives(
      figures[at],
      figures[at].formula.terms,
      Way { by_subtotals: false, by_sums: false },
      figures[..at],
      invoice,
    )

    later_figures_change_nothing(figures[at].formula.terms, figures[..at], figures, invoice)
    prove every reading: Reading {
      lines_at(invoice, rate, reading) == all_lines(invoice, reading)
    }
  }
}

proof fn taxes_are_faithful(items: [Figure], taxes: [Figure], invoice: Invoice) {
  require has_reached(items, invoice, :adjustment(invoice.adjustments.size)),
    are_faithful(items, invoice)
  require every at in 0..taxes.size { is_group_figure(items, taxes, at) }
  claim are_faithful(items + taxes, invoice)

  prove every at, figure in taxes { is_faithful(figure, items + taxes[..at], invoice) } by {
    group_figure_is_faithful(items, taxes, at, invoice)
  }
}

spec fn is_group_figure(items: [Figure], taxes: [Figure], at: Int) -> Bool {
  figure = taxes.get(at) else return false
  match figure.role {
    :tax_base(rate) => is_base(figure, rate, items)
      and is_line_by_line(figure.other_ways, figure.formula.terms, items)
    :tax(rate) => at >= 1
      and taxes[at - 1].role == :tax_base(rate)
      and is_percent_of(figure.formula, rate, items.size + at - 1)
      and figure.other_ways.is_empty()
    else => false
  }
}

proof fn group_figure_is_faithful(items: [Figure], taxes: [Figure], at: Int, invoice: Invoice) {
  require has_reached(items, invoice, :adjustment(invoice.adjustments.size)),
    are_faithful(items, invoice)
  require 0 <= at < taxes.size, is_group_figure(items, taxes, at)
  claim is_faithful(taxes[at], items + taxes[..at], invoice)

  (figure, earlier) = (taxes[at], items + taxes[..at])
  (terms, other_terms) = (figure.formula.terms, figure.other_ways.first() else figure.formula.terms)
  if figure.role is :tax_base(rate) {
    taxed_items_add_up(items, invoice, rate)
    terms_add_pile(terms, items, :taxed(rate), invoice)
    lines_replace_their_sum(
      figure.other_ways,
      terms,
      items,
      invoice,
      invoice.adjustments.size,
      rate,
      :taxed(rate),
    )
    later_figures_change_nothing(terms, items, earlier, invoice)
    later_figures_change_nothing(other_terms, items, earlier, invoice)
  }

  // A base's first way is by the sum of the lines, and its other way is line by line.
  prove gives(figure, terms, Way { by_subtotals: true, by_sums: false }, earlier, invoice)
    and gives(figure, other_terms, Way { by_subtotals: false, by_sums: false }, earlier, invoice)
}
