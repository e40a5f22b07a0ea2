// The verdict on the whole invoice, with each mistake and what it costs.
import icons { Icon }
import ../rules/footing { bases_taken_as_stated, flat_sum_bases }
import ../rules/report { Report }
import ../rules/trace { Trace }
import ../words/explanation { describe_effect, explain_slip, headline }
import ../words/names { figure_name }
import ../words/notation { page_notation }
import ./amount { FigureButton }
import ./letter_dialog { LetterDialog }
import ./marks { Mark, Standing }
import ./unchecked { UncheckedWarning }

const mistakes_shown_at_first = 3
const most_bases_named = 3

pub view Summary(report: Report, is_copy: Bool) {
  var is_writing = false

  standing: Standing = if report.traces.is_empty() { :right } else { :mistake }

  <section class="summary" aria-label="Result" data-standing={standing.name}>
    <div class="verdict">
      <h2 aria-live="polite">{headline(report)}</h2>
      // A copy's summary has a fixed height, in which the mistakes could push this out of view.
      if is_copy { <UncheckedWarning report={report}/> }
      if standing == :right {
        <p>
          "This checks the arithmetic. Whether the prices and rates are the agreed ones is for you to say."
        </p>
      } else {
        <Mistakes report={report}/>
      }
      if not is_copy { <UncheckedWarning report={report}/> }
      <FlatSumBases report={report}/>
    </div>
    <AmountDue report={report}/>
    if standing == :mistake {
      <button class="primary" on.click={@is_writing = true}>
        <Icon name={icons.mail}/>"Write to the supplier"
      </button>
    }
  </section>
  if @is_writing and standing == :mistake {
    <LetterDialog report={report} is_copy={is_copy} on.close={@is_writing = false}/>
  }
}

view Mistakes(report: Report) {
  var shows_all = false

  count = report.traces.size
  shown = if @shows_all { count } else { min(count, mistakes_shown_at_first) }

  <ol>
    for at, trace in report.traces[..shown] {
      <Mistake report={report} trace={trace} number={at + 1}/>
    }
  </ol>
  if count > mistakes_shown_at_first {
    <button class="link" on.click={@shows_all = not @shows_all}>
      if @shows_all { "Show fewer" } else { "Show all {count}" }
    </button>
  }
}

view Mistake(report: Report, trace: Trace, number: Int) {
  entry = report.entry_at(trace.mistake)

  <li>
    <Mark standing={:mistake} number={number}/>
    <p>
      <FigureButton role={entry.figure.role} class="where">
        {figure_name(entry.figure.role, report.invoice, :page)}
      </FigureButton>
      ": {explain_slip(report, entry)} "
      <span class="effect">{describe_effect(report.effect_on_due(trace))}</span>
    </p>
  </li>
}

// Nothing has checked these either, but no amount rests on them.
view FlatSumBases(report: Report) {
  live bases = flat_sum_bases(report)

  for role in @bases[..min(@bases.size, most_bases_named)] key role {
    <p class="flat-basis" data-standing="given">
      <FigureButton role={role} class="basis">
        {figure_name(role, report.invoice, :page)}
      </FigureButton>
      ": {page_notation.euros(report.entry(role).stated())} is taken as stated, since it follows from nothing else on the invoice."
    </p>
  }
  if @bases.size > most_bases_named {
    <p class="flat-basis">
      "In all, {bases_taken_as_stated(report).size} bases are taken as stated. Each is marked on the invoice."
    </p>
  }
}

view AmountDue(report: Report) {
  due = report.entry(:total(:due))

  <dl>
    <div><dt>"Invoice asks for"</dt><dd>{page_notation.euros(due.stated())}</dd></div>
    <div data-standing="right" class="recomputed">
      <dt>"Recomputed"</dt><dd>{page_notation.euros(due.correct)}</dd>
    </div>
  </dl>
}
