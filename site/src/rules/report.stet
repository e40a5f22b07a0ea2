// An invoice with all that checking it has found.
import ./arithmetic {
  Reading, Way, adds_up, basis_follows, cents, correct_cents, ways_agree, worked_out,
}
import ./audit { Audit, Entry, are_entries_for, correct_total, stated_total }
import ./faithful { are_faithful, gives, is_as_stated, is_faithful, operand_cents, operands_total }
import ./figure { Figure, Role, formulas_of, is_same_figure }
import ./formula { Operand }
import ./invoice { Invoice }
import ./money { Euros }
import ./statement { amount_for, has_figure, times_listed }
import ./trace { Trace, trace_mistakes }
import ./worksheet { figures_of }

part proofs/report

pub type Report {
  pub readonly invoice: Invoice,
  pub readonly audit: Audit,
  pub readonly traces: List<Trace>,
  positions: Map<Role, Size>,
}
  // Each amount that the invoice states is exactly one entry, which has its value and its source.
  claim every role: Role { @positions.has(role) == has_figure(@invoice, role) }
  claim every role, at in @positions { @audit.entries.get(at)?.figure.role == role }
  claim every at, entry in @audit.entries {
    @positions.get(entry.figure.role) == at and is_as_stated(entry.figure, @invoice)
  }
  // Each recomputed amount, down to the amount due, is the one that the invoice's quantities,
  // prices and rates give.
  claim every entry in @audit.entries {
    entry.correct.units == correct_cents(@invoice, entry.figure.role)
  }
  // What the page says that the stated figures come to is what they do come to, by one of the ways.
  claim every entry in @audit.entries {
    any way: Way {
      entry.from_stated.units == worked_out(@invoice, entry.figure.role, way, :stated)
    }
  }
  // A supplier is never blamed for a figure that they worked out correctly from those on their
  // invoice, whichever way they took.
  claim every entry in @audit.entries {
    if entry.verdict == :mistake {
      every way: Way {
        entry.figure.stated.units != worked_out(@invoice, entry.figure.role, way, :stated)
      }
    }
  }
  // The headline, the tab's mark and the letter go by the traces. Those are the mistakes, each once
  // and in the order of the calculation.
  claim every at, entry in @audit.entries {
    if entry.verdict == :mistake {
      any trace in @traces { trace.mistake == at }
    }
  }
  claim every trace in @traces {
    trace.mistake < @audit.entries.size and @audit.entries[trace.mistake].verdict == :mistake
  }
  claim every number in 1..@traces.size { @traces[number - 1].mistake < @traces[number].mistake }
  // An invoice is passed as clean just when every figure is correct.
  claim @traces.is_empty() == adds_up(@invoice)

// Nobody is blamed for what they may leave out, such as a line's amount or the sum of the charges.
pub proof fn only_a_tax_group_is_missed(report: Report) {
  claim every entry in report.audit.entries {
    if entry.is_wrong() and entry.figure.presence is not :stated(_) {
      entry.figure.role is :tax_base(_) | :tax(_)
    }
  }
}

// Nor for what they chose to take a percentage of, unless that counts as a line's amount.
pub proof fn no_basis_is_a_mistake(report: Report, entry: Entry) {
  require report.audit.entries.has(entry), entry.figure.role is :basis(_) | :line_basis(_, _)
  claim entry.verdict != :mistake

  basis_follows(report.invoice, entry.figure.role)
}

pub fn Report.new(take invoice: Invoice) -> Report {
  claim if succeeds { identical(result.invoice, invoice) }

  figures = figures_of(invoice)
  audit = Audit(figures)
  proof entries_are_the_amounts(audit.entries, figures, invoice)
  proof entries_follow_the_arithmetic(audit, figures, invoice)

  positions = positions_of(audit.entries)
  traces = trace_mistakes(audit)
  Report { invoice, audit, traces, positions }
}

fn positions_of(entries: [Entry]) -> Map<Role, Size> {
  proved require entries.all_distinct(entry => entry.figure.role)
  claim every role, at in result { entries.get(at)?.figure.role == role }
  claim every at, entry in entries { result.get(entry.figure.role) == at }

  var positions = Map<Role, Size>()
  for at, entry in entries { positions[entry.figure.role] = at }
  positions
}

pub fn Report.position(self, role: Role) -> Size? { @positions.get(role) }

pub fn Report.entry_at(self, at: Size) -> read Entry { @audit.entries[at] }

pub fn Report.entry(self, role: Role) -> read Entry {
  claim result.figure.role == role and result.correct.units == correct_cents(@invoice, role)

  @entry_at(@position(role) else panic("the invoice has no such figure"))
}

// Mistakes are numbered from 1. Returns none for a figure that isn't one.
pub fn Report.mistake_number(self, role: Role) -> Int? {
  claim if result is some(number) {
    @traces.get(number - 1) is some(trace) and trace.mistake == @position(role)
  }

  claim (result is none) == every trace in @traces { trace.mistake != @position(role) }

  at = try @position(role)
  if @entry_at(at).verdict != :mistake { return none }
  @traces.partition_point(trace => trace.mistake < at) + 1
}

pub fn Report.carried_count(self) -> Int {
  @audit.entries.count(entry => entry.verdict == :carried)
}

// How much a mistake adds to the amount due.
pub fn Report.effect_on_due(self, trace: Trace) -> Euros {
  due = @position(:total(:due)) else panic("every invoice has an amount due")
  trace.shares.get(due) else 0
}

pub data Contribution { key mistake: Size, share: Euros }

// The mistakes that a figure's difference comes from, which may include the figure itself.
pub fn Report.contributions(self, at: Size) -> List<Contribution> {
  @traces.filter_map(trace => trace.shares.get(at)
    .map(share => Contribution { mistake: trace.mistake, share }))
}
