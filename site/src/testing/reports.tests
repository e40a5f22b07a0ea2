// What comes of a file, for tests that need no page.
import ../reading/element { Problem }
import ../reading/reader { read_invoice }
import ../rules/figure { Role }
import ../rules/report { Report }

pub fn report_of(xml: Str) -> Report { Report(read_invoice(xml)) }

// The figures that are called mistakes, in order.
pub fn blamed(report: Report) -> List<Role> {
  report.traces.map(trace => report.entry_at(trace.mistake).figure.role)
}

pub fn refusal(xml: Str) -> Problem {
  _ = read_invoice(xml) catch problem { return problem }
  panic("the file was accepted")
}
