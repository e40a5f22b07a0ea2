// An invoice with all that checking it has found.
import ./audit { Audit, Entry }
import ./figure { Role }
import ./invoice { Invoice }
import ./money { Euros }
import ./trace { Trace, trace_mistakes }
import ./worksheet { figures_of }

pub type Report {
  pub readonly invoice: Invoice,
  pub readonly audit: Audit,
  // There's one trace for each mistake, in the order of the calculation.
  pub readonly traces: List<Trace>,
  positions: Map<Role, Size>,
}

pub fn Report.new(take invoice: Invoice) -> Report {
  audit = Audit(figures_of(invoice))
  var positions = Map<Role, Size>()
  for at, entry in audit.entries { positions[entry.figure.role] = at }

  traces = trace_mistakes(audit)
  Report { invoice, audit, traces, positions }
}

pub fn Report.position(self, role: Role) -> Size? { @positions.get(role) }

pub fn Report.entry_at(self, at: Size) -> read Entry { @audit.entries[at] }

pub fn Report.entry(self, role: Role) -> read Entry {
  @entry_at(@position(role) else panic("the invoice has no such figure"))
}

// Mistakes are numbered from 1. Returns none for a figure that isn't one.
pub fn Report.mistake_number(self, role: Role) -> Int? {
  at = try @position(role)
  if @entry_at(at).verdict != :mistake { return none }
  @traces.partition_point(trace => trace.mistake < at) + 1
}

pub fn Report.carried_count(self) -> Int {
  @audit.entries.count(entry => entry.verdict == :carried)
}

// How much a mistake adds to the amount due.
pub fn Report.effect_on_due(self, trace: Trace) -> Euros {
  due = @position(:total(:due)) else panic("every invoice has an amount due")
  trace.shares.get(due) else 0
}

pub data Origin { key mistake: Size, share: Euros }

// The mistakes that a figure's difference comes from, which may include the figure itself.
pub fn Report.origins(self, at: Size) -> List<Origin> {
  @traces.filter_map(trace => trace.shares.get(at)
    .map(share => Origin { mistake: trace.mistake, share }))
}
