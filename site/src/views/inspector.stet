// The selected figure: what became of it, how it's worked out, and where it stands in the XML.
import icons { Icon }
import extra/code_view
import extra/data_table
import ../reading/excerpt { excerpt }
import ../rules/figure { Role, Source }
import ../rules/report { Report }
import ../selection { Selection }
import ../words/explanation { explain }
import ../words/names { figure_name }
import ../words/notation { page_notation }
import ../words/working { working }
import ./amount { cell_padding_pixels, number_pixels }
import ./marks { Mark, standing_of }

// A column of numbers needs this much for its heading, and a phone has room for two such.
const usual_column_pixels = 124

// Three panes still fit side by side with two of these.
const widest_column_pixels = 204

pub view Inspector(report: Report, xml: Str, selected: Selection) {
  at = report.position(selected.role) else return
  standing = standing_of(report, selected.role)

  <aside
    id="inspector"
    class="inspector"
    tabindex="-1"
    aria-label="Selected figure"
    data-standing={standing.name}
  >
    <div class="finding">
      <h2>{figure_name(selected.role, report.invoice, :page)}</h2>
      <p class="standing">
        <Mark standing={standing} number={report.mistake_number(selected.role)}/>
        <span>{standing.label}</span>
      </p>
      <Finding report={report} at={at}/>
    </div>
    <Working key={at} report={report} at={at}/>
    <SourceLines xml={xml} source={selected.source(report)}/>
    <button class="ghost icon close" aria-label="Close the details" on.click={selection.clear()}>
      <Icon name={icons.x}/>
    </button>
  </aside>
}

view Finding(report: Report, at: Size) {
  live contributions = report.contributions(at)

  entry = report.entry_at(at)

  <p class="comparison">
    match entry.figure.presence {
      :stated(_) => { "Stated " <b>{page_notation.euros(entry.stated())}</b> }
      :worked_out => {
        "Worked out as " <b>{page_notation.euros(entry.stated())}</b>
      }
      :missing => "Not stated"
    }
    if entry.is_wrong() { ", should be " <b>{page_notation.euros(entry.correct)}</b> }
  </p>
  <p class="explanation">{explain(report, entry)}</p>
  if @contributions.any(contribution => contribution.mistake != at) {
    <ul class="contributions" aria-label="Where the difference comes from">
      for contribution in @contributions {
        role = report.entry_at(contribution.mistake).figure.role
        <li>
          <FigureLink
            report={report}
            role={role}
            text="{page_notation.signed(contribution.share)} from {figure_name(role, report.invoice, :page)}"
          />
        </li>
      }
    </ul>
  }
}

view Working(report: Report, at: Size) {
  live rows = working(report, report.entry_at(at))
  live has_wrong_input = @rows.any(row => row.from_stated != row.correct)

  // A number that needs more room than this wraps, and so is never cut short.
  live longest =
    @rows.map(row => max(number_pixels(row.from_stated), number_pixels(row.correct))).max() else 0
  live width = (@longest + cell_padding_pixels).clamp(usual_column_pixels, widest_column_pixels)
  live columns = [
    data_table.column("label", "Working", sortable: false, cell_class: "wrap"),
    data_table.column(
      "from_stated",
      if @has_wrong_input { "From stated" } else { "Value" },
      sortable: false,
      width: @width,
      numeric: true,
      cell_class: "wrap",
    ),
    data_table.column(
      "correct",
      "From corrected",
      sortable: false,
      hidden: not @has_wrong_input,
      width: @width,
      numeric: true,
      cell_class: "wrap",
    ),
  ]
  live table = data_table.table(@rows, row => "{row.at}", @columns, is_paged: false)

  <data_table.Table
    table={@table}
    label="Working"
    class="working"
    cards={@width > usual_column_pixels}
  >
    view cell(row, field) {
      if field == "label" and row.input is some(input) {
        <FigureLink report={report} role={report.entry_at(input).figure.role} text={row.label}/>
      } else {
        <span>{@table.cell_text(row, field)}</span>
      }
    }
  </data_table.Table>
}

view FigureLink(report: Report, role: Role, text: Str) {
  <span class="figure-link">
    <button class="link" on.click={selection.select(role)}>{text}</button>
    <Mark standing={standing_of(report, role)} number={report.mistake_number(role)}/>
  </span>
}

view SourceLines(xml: Str, source: Source?) {
  <div class="source">
    if source is some(place) {
      shown = excerpt(xml, place)
      <p class="place">"XML line {place.line} " <code>{place.path}</code></p>
      <code_view.Lines
        text={shown.text}
        language="xml"
        title="Source"
        first_number={u32(shown.first_line)}
        marked={(place.line, place.line)}
        wrap
      />
    } else {
      <p class="place">"The XML has no element for this."</p>
    }
  </div>
}
