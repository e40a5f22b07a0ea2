// An amount on the invoice, with its mark. A wrong one has the correct amount pencilled in below.
import ../rules/figure { Role }
import ../rules/report { Report }
import ../words/notation
import ./marks { Mark, standing_of }

pub view Amount(report: Report, role: Role) {
  live entry = report.entry(role)
  live standing = standing_of(report, role)

  <span class="amount" data-standing={@standing.name}>
    <span class="stated">{notation.amount(@entry.stated())}</span>
    <Mark standing={@standing} number={report.mistake_number(role)}/>
    if @entry.is_wrong() {
      <span class="sr-only">"should be"</span>
      <span class="correction">{notation.amount(@entry.correct)}</span>
    }
  </span>
}
