// Carries what's proved of an invoice's figures over to the audit's entries.
part of report

proof fn entries_are_the_amounts(entries: [Entry], figures: [Figure], invoice: Invoice) {
  require are_entries_for(entries, figures)
  require every role: Role {
    times_listed(figures, role) == Int(has_figure(invoice, role))
  }

  require every figure in figures { is_as_stated(figure, invoice) }
  claim entries.all_distinct(entry => entry.figure.role)
  claim every role: Role {
    has_figure(invoice, role) == any entry in entries { entry.figure.role == role }
  }

  claim every entry in entries { is_as_stated(entry.figure, invoice) }
}

proof fn entries_follow_the_arithmetic(audit: Audit, figures: [Figure], invoice: Invoice) {
  require is_audit_of(audit, figures, invoice)
  claim every entry in audit.entries { follows_the_arithmetic(entry, invoice) }

  first_entries_follow(audit, figures, invoice, figures.size)
}

spec fn is_audit_of(audit: Audit, figures: [Figure], invoice: Invoice) -> Bool {
  are_entries_for(audit.entries, figures)
    and are_faithful(figures, invoice)
    and every figure in figures {
      has_figure(invoice, figure.role) and is_as_stated(figure, invoice)
    }
}

spec fn follows_the_arithmetic(entry: Entry, invoice: Invoice) -> Bool {
  role = entry.figure.role
  entry.correct.units == correct_cents(invoice, role)
    and (any way: Way {
      entry.from_stated.units == worked_out(invoice, role, way, :stated)
    })
    and (entry.verdict != :mistake or every way: Way {
      entry.figure.stated.units != worked_out(invoice, role, way, :stated)
    })
}

proof fn first_entries_follow(audit: Audit, figures: [Figure], invoice: Invoice, count: Int) {
  require is_audit_of(audit, figures, invoice), 0 <= count <= figures.size
  claim every at in 0..count { follows_the_arithmetic(audit.entries[at], invoice) }

  if count > 0 {
    first_entries_follow(audit, figures, invoice, count - 1)
    next_entry_follows(audit, figures, invoice, count - 1)
  }
}

proof fn next_entry_follows(audit: Audit, figures: [Figure], invoice: Invoice, next: Int) {
  require is_audit_of(audit, figures, invoice), 0 <= next < figures.size
  require every at in 0..next { follows_the_arithmetic(audit.entries[at], invoice) }
  claim follows_the_arithmetic(audit.entries[next], invoice)

  (figure, entry) = (figures[next], audit.entries[next])
  (entries, earlier) = (audit.entries[..next], figures[..next])
  prove is_faithful(figure, earlier, invoice) and is_same_figure(entry.figure, figure)
  prove formulas_of(figure).has(entry.figure.formula)
  prove any way: Way {
    gives(entry.figure.formula, figure.role, way, earlier, invoice)
  }

  totals_agree(entry.figure.formula.operands, entries, earlier, invoice)
  prove every way: Way {
    worked_out(invoice, figure.role, way, :correct) == correct_cents(invoice, figure.role)
  } by {
    ways_agree(invoice, figure.role, way)
  }

  prove every way: Way {
    if entry.verdict == :mistake {
      figure.stated.units != worked_out(invoice, figure.role, way, :stated)
    }
  } by {
    if formulas_of(figure).first_where(it => gives(it, figure.role, way, earlier, invoice))
        is some(formula) {
      prove formulas_of(entry.figure).has(formula)
      totals_agree(formula.operands, entries, earlier, invoice)
    }
  }
}

proof fn totals_agree(operands: [Operand], entries: [Entry], figures: [Figure], invoice: Invoice) {
  require entries.size == figures.size, every operand in operands { operand.figure < entries.size }
  require every at, entry in entries {
    entry.figure.stated.units == cents(invoice, figures[at].role, :stated)
      and entry.correct.units == cents(invoice, figures[at].role, :correct)
  }

  claim stated_total(operands, entries) == operands_total(operands, figures, invoice, :stated)
  claim correct_total(operands, entries) == operands_total(operands, figures, invoice, :correct)
}
