// Whether a discount or a charge is flat, checked or unchecked.
import ./figure { Figure, Role }
import ./invoice { Noted }
import ./money { Fine, Money }
import ./report { Report }

pub type Footing =
  // It has no percentage, so no amount rests on its basis, even one that's taken as stated.
  | flat
  | checked
  // The file can't settle what it should be, and yet the recomputed amounts rest on it.
  | unchecked(Kept)

// What's kept as it's stated: the sum, if the percentage has no basis, or else the basis.
pub type Kept = sum(amount: Money, percent: Noted<Fine>) | basis(Money)

pub data Unchecked { key role: Role, kept: Kept }

// Returns none for a figure that's neither a discount nor a charge.
pub fn footing_of(figure: Figure, report: Report) -> Footing? {
  match try report.invoice.method_of(figure.role) {
    :flat(_) => :flat
    :bare_percent(percent) => :unchecked(:sum(figure.stated, percent))
    :percent_of_basis(_, basis) if is_basis_taken_as_stated(taken_of(figure, report)) =>
      :unchecked(:basis(basis.value))
    :percent_of_basis(_, _) | :percent_of_goods(_) | :quoted(_) => :checked
  }
}

// The figure that a percentage is taken of: its basis, or the line's amount if that's its basis.
fn taken_of(adjustment: Figure, report: Report) -> read Figure {
  report.entry_at(adjustment.formula.operands[0].figure).figure
}

// It follows from nothing else on the invoice.
fn is_basis_taken_as_stated(figure: Figure) -> Bool {
  figure.role is :line_basis(_, _) | :basis(_) and figure.formula.operation is :given(_)
}

// The figure should have a calculation behind it, but the file gives none. That isn't so for a flat
// sum or a prepayment.
pub fn lacks_working(figure: Figure, report: Report) -> Bool {
  is_basis_taken_as_stated(figure) or footing_of(figure, report) is some(:unchecked(:sum(_, _)))
}

// This list and those below are in the invoice's order.
pub fn unchecked_in(report: Report) -> List<Unchecked> {
  report.audit.entries.filter_map(entry => match footing_of(entry.figure, report) {
    some(:unchecked(kept)) => some(Unchecked { role: entry.figure.role, kept })
    else => none
  })
}

pub fn bases_taken_as_stated(report: Report) -> List<Role> {
  report.audit.entries.filter_map(entry => if is_basis_taken_as_stated(entry.figure) {
    some(entry.figure.role)
  } else {
    none
  })
}

// Those of the bases that are taken as stated which belong to flat sums.
pub fn flat_sum_bases(report: Report) -> List<Role> {
  var found = List<Role>()
  for at, entry in report.audit.entries {
    if not is_basis_taken_as_stated(entry.figure) { continue }

    // A discount or a charge comes straight after its basis.
    adjustment = report.entry_at(at + 1).figure
    if footing_of(adjustment, report) is some(:flat) { found.push(entry.figure.role) }
  }

  found
}
