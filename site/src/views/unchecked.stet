// The warning that goes with the recomputed amounts, if they rest on something unchecked.
import ../rules/footing { unchecked_in }
import ../rules/report { Report }
import ../words/kept { kept_in_words }
import ../words/names { figure_name }
import ./amount { FigureButton }

const most_named = 3

pub view UncheckedWarning(report: Report) {
  live unchecked = unchecked_in(report)

  count = @unchecked.size

  if count == 0 { return }

  <div class="warnings">
    for item in @unchecked[..min(count, most_named)] {
      <p class="unchecked">
        <FigureButton role={item.role} class="which">
          {figure_name(item.role, report.invoice, :page)}
        </FigureButton>
        " is unchecked. {kept_in_words(item.kept, :page)}"
      </p>
    }
    <p class="unchecked">
      if count > most_named {
        "The recomputed amounts rest on these, and on {count - most_named} more that can't be checked."
      } else {
        "The recomputed amounts rest on {if count == 1 { "it" } else { "these" }}."
      }
    </p>
  </div>
}
