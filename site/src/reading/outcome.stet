// From an invoice's XML to a report, or to the reason why there can't be one.
import ../rules/money { TooLarge }
import ../rules/report { Report }
import ./element { Problem }
import ./reader { read_invoice }

pub type Outcome = checked(Frozen<Report>) | unreadable(Problem)

pub fn examine(xml: Str) -> Outcome {
  invoice = read_invoice(xml) catch problem { return :unreadable(problem) }
  report = Report(invoice) catch TooLarge(_) {
    return :unreadable(Problem {
      message: "A figure works out to more than twelve digits, which the format can't hold.",
    })
  }

  :checked(Frozen.of(report))
}
