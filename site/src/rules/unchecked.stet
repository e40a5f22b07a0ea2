// A discount or a charge is unchecked if its percentage's basis is missing or taken as stated. The
// file can't settle what it should be, and yet the recomputed amounts rest on it.
import ./figure { Role }
import ./invoice { Invoice, Noted }
import ./money { Fine, Money }
import ./report { Report }

// What's kept as it's stated.
pub type Kept = sum(amount: Money, percent: Noted<Fine>) | basis(Money)

pub data Unchecked { key role: Role, kept: Kept }

// In the invoice's order.
pub fn unchecked_in(report: Report) -> List<Unchecked> {
  var found = List<Unchecked>()
  for entry in report.audit.entries {
    figure = entry.figure
    if bare_percent_of(figure.role, report.invoice) is some(percent) {
      found.push(Unchecked { role: figure.role, kept: :sum(figure.stated, percent) })
    } else if figure.formula.step is :percent(_) and figure.formula.terms is [term] {
      basis = report.entry_at(term.figure).figure
      if basis.is_basis_taken_as_stated() {
        found.push(Unchecked { role: figure.role, kept: :basis(basis.stated) })
      }
    }
  }

  found
}

pub fn bare_percent_of(role: Role, invoice: Invoice) -> Noted<Fine>? {
  match role {
    :line_adjustment(at, step) => invoice.lines[at].adjustments[step].bare_percent
    :adjustment(at) => invoice.adjustments[at].bare_percent
    else => none
  }
}
