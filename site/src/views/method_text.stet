// The small print that says how a discount or a charge is figured.
import ../rules/figure { Role }
import ../rules/first_basis { basis_as_amount }
import ../rules/invoice { Method }
import ../rules/money { Money }
import ../rules/report { Report }
import ../words/notation { page_notation }
import ./amount { Amount, FigureButton, QuoteText }

// `role` is the discount or the charge, and `basis` is the role of any basis that it states.
pub view MethodText(report: Report, method: Method, role: Role, basis: Role) {
  match method {
    :flat(none) => "Flat sum"
    :flat(some(stated)) => {
      "Flat sum, on a basis of "<Basis report={report} role={basis} stated={stated.value}/>
    }
    :quoted(quote) => <QuoteText quote={quote} role={role}/>
    :percent_of_goods(percent) => "{page_notation.percent(percent)} of the lines at this rate"
    :percent_of_basis(percent, stated) => {
      "{page_notation.percent(percent)} of "
      <Basis report={report} role={basis} stated={stated.value}/>
    }
    :bare_percent(percent) => "{page_notation.noted_percent(percent)}, with no basis"
  }
}

view Basis(report: Report, role: Role, stated: Money) {
  if role is :line_basis(at, place) and basis_as_amount(report.invoice.lines[at]) == place {
    // This basis counts as the line's amount, which has its mark just above.
    <FigureButton role={:line_amount(at)} is_on_invoice class="factor">
      {page_notation.amount(stated)}
    </FigureButton>
  } else {
    <Amount report={report} role={role}/>
  }
}
