// Carries what's proved of an invoice's figures over to the audit's entries.
part of report

proof fn entries_are_the_amounts(entries: [Entry], figures: [Figure], invoice: Invoice) {
  require are_entries_for(entries, figures)
  require every role: Role {
    times_listed(figures, role) == Int(has_figure(invoice, role))
  }

  require every figure in figures { repeats(figure, amount_for(invoice, figure.role)) }
  claim entries.all_distinct(entry => entry.figure.role)
  claim every role: Role {
    has_figure(invoice, role) == any entry in entries { entry.figure.role == role }
  }

  claim every entry in entries {
    repeats(entry.figure, amount_for(invoice, entry.figure.role))
  }

  prove every at, figure in figures { entries[at].figure.role == figure.role }
  prove every later in 0..figures.size {
    every earlier in 0..later { figures[earlier].role != figures[later].role }
  } by {
    is_listed_twice(figures, earlier, later)
  }
}

proof fn is_listed_twice(figures: [Figure], earlier: Int, later: Int) {
  require 0 <= earlier < later < figures.size
  claim if figures[earlier].role == figures[later].role {
    times_listed(figures, figures[later].role) >= 2
  }
}
