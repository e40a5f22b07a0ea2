// A discount or a charge is unchecked if its percentage's basis is missing or taken as stated. The
// file can't settle what it should be, and yet the recomputed amounts rest on it.
import ./figure { Role }
import ./invoice { Noted }
import ./money { Fine, Money }
import ./report { Report }

// What's kept as it's stated.
pub type Kept = sum(amount: Money, percent: Noted<Fine>) | basis(Money)

pub data Unchecked { key role: Role, kept: Kept }

// In the invoice's order.
pub fn unchecked_in(report: Report) -> List<Unchecked> {
  var found = List<Unchecked>()
  for entry in report.audit.entries {
    figure = entry.figure
    if report.invoice.method_of(figure.role) is some(:bare_percent(percent)) {
      found.push(Unchecked { role: figure.role, kept: :sum(figure.stated, percent) })
    } else if figure.formula.step is :percent(_) and figure.formula.terms is [term] {
      basis = report.entry_at(term.figure).figure
      if basis.is_basis_taken_as_stated() {
        found.push(Unchecked { role: figure.role, kept: :basis(basis.stated) })
      }
    }
  }

  found
}
