// The document itself, as an invoice, as its XML or as a table for booking.
import icons { Icon }
import extra/code_view
import ../desk { Document }
import ../selection
import ./booking_table { BookingTable }
import ./paper { Paper }

table Form | label: Str {
  invoice  | "Invoice"
  xml      | "XML"
  booking  | "Booking"
}

pub view DocumentPane(document: Document) {
  var preferred: Form = if document.origin == :edited_copy { :xml } else { :invoice }
  live is_readable = document.outcome is :checked(_)
  live shown: Form = if @is_readable { @preferred } else { :xml }

  <section class="pane" aria-label="Document">
    <header>
      <div class="segmented" role="group" aria-label="Show it as">
        for form in Form.all {
          <button
            aria-pressed={@shown == form}
            disabled={form != :xml and not @is_readable}
            on.click={@preferred = form}
          >
            {form.label}
          </button>
        }
      </div>
      match @shown {
        :invoice => <p>"Click any amount for its working and its source."</p>
        :xml => <XmlButtons document={document}/>
        :booking => {}
      }
    </header>
    if @shown != :xml and document.outcome is :checked(report) {
      if @shown == :invoice { <Paper report={report}/> } else { <BookingTable report={report}/> }
    } else if document.origin == :edited_copy {
      <Editor document={document}/>
    } else {
      <Listing document={document}/>
    }
  </section>
}

view XmlButtons(document: Document) {
  if document.origin == :edited_copy {
    <p>"Change a figure, and it's checked as you type."</p>
  } else {
    <button class="ghost small" on.click={desk.edit_copy(document)}>
      <Icon name={icons.pencil}/>"Edit a copy"
    </button>
  }
  if document.origin != :file {
    <button class="ghost small" on.click={desk.download(document.id)}>
      <Icon name={icons.download}/>"Download"
    </button>
  }
}

// The line of the problem, or else of the selected figure.
fn line_of_interest(document: Document, selected: selection.Selection?) -> Int? {
  match document.outcome {
    :unreadable(problem) => problem.line
    :checked(report) => (try selected).source(report)?.line
  }
}

view Listing(document: Document) {
  live line = line_of_interest(document, selection.selected)

  task reveal_line {
    restart on @line

    if @line is some(line) { Window.scroll_to_row("listing", "{line}", -120.0) }
  }

  <div class="listing">
    <code_view.Lines
      id="listing"
      text={document.xml}
      language="xml"
      title={document.name}
      marked={@line.map(it => (it, it))}
      wrap
    />
  </div>
}

view Editor(document: Document) {
  var draft = document.xml
  live marks = marks_for(document.xml, line_of_interest(document, selection.selected))

  <code_view.CodeField
    aria-label="The copy's XML"
    language="xml"
    value={edit @draft}
    marks={@marks}
    on.input={desk.rewrite(document.id, @draft)}
  />
}

fn marks_for(xml: Str, line: Int?) -> List<code_view.Mark> {
  number = line else return []
  text = xml.lines().get(number - 1) else return []
  [code_view.Mark { line: number, start: text.size - text.trim_start().size, end: text.size }]
}
