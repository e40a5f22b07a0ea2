// The diagram of how the figures lead to the amount due. Its boxes are buttons, over an SVG of
// links.
import icons { Icon }
import ../diagram/graph { Node, Section, graph_of }
import ../diagram/layout { Layout, box_height, box_width, lay_out }
import ../rules/figure { Role }
import ../rules/report { Report }
import ../selection
import ../words/names { figure_name }
import ./amount { FigureButton, amount_pixels, stated_text }
import ./marks { Mark, Standing, standing_of }

const letter_pixels = 6

// In diagram.css, a box has 13 pixels of padding and 2 of border beside its text. The rest is
// spare.
const box_frame_pixels = 18

// This fits "Line 1 discount", the longest of the usual names that have no tooltip.
const least_text_pixels = 78

pub view Diagram(report: Report) {
  live layout = lay_out(graph_of(report, selection.selected?.role))
  live text_pixels = max(amount_pixels(report.audit.entries), name_pixels(report))
  live least_box_pixels = max(@text_pixels, least_text_pixels) + box_frame_pixels

  <section class="diagram" aria-labelledby="diagram-title">
    <header>
      <h2 id="diagram-title">"From the lines to the amount due"</h2>
      <Legend report={report}/>
    </header>
    <div class="scroller" style.--least-width="{@layout.width * @least_box_pixels / box_width}px">
      <p class="more" aria-hidden="true">
        "Scroll sideways for more"<Icon name={icons.move_horizontal}/>
      </p>
      <div class="canvas" style.height="{@layout.height}px">
        <Links layout={@layout}/>
        for box in @layout.boxes key key_of(box.node) {
          is_selected = box.node.subject is :figure(role) and role == selection.selected?.role
          <div
            id={if is_selected { some("selected-box") } else { none }}
            class="slot"
            style.left="{100.0 * F64(box.x) / F64(@layout.width)}%"
            style.width="{100.0 * F64(box_width) / F64(@layout.width)}%"
            style.top="{box.top()}px"
            style.height="{box_height}px"
          >
            match box.node.subject {
              :figure(role) => <FigureBox report={report} role={role}/>
              :folded(section) => <FoldedBox report={report} section={section} node={box.node}/>
            }
          </div>
        }
      </div>
    </div>
  </section>
}

fn name_pixels(report: Report) -> Int { max(rate_name_pixels(report), line_name_pixels(report)) }

// A line's name may be cut short, but only after its number.
fn line_name_pixels(report: Report) -> Int {
  longest = report.invoice.lines.map(line => line.number.char_count()).max() else 0
  "Line …".char_count() * letter_pixels + longest * (letter_pixels + 1)
}

// A base's name ends in its rate, which mustn't be cut short either.
fn rate_name_pixels(report: Report) -> Int {
  bases = report.audit.entries.map(entry => entry.figure.role).filter(role => role is :tax_base(_))
  (bases.map(role => figure_name(role, report.invoice, :page).char_count()).max() else 0)
    * letter_pixels
}

fn key_of(node: Node) -> Text {
  match node.subject {
    :figure(_) => "{node.figures[0]}"
    :folded(section) => section.name
  }
}

view Legend(report: Report) {
  live has_given = report.audit.entries.any(entry => entry.figure.formula.operation is :given(_))

  <ul class="legend">
    for standing in [Standing.mistake, :carried, :right, :given] {
      if standing == :given and not @has_given { continue }
      <li><Mark standing={standing}/>{standing.label}</li>
    }
  </ul>
}

view Links(layout: Layout) {
  // The links that carry a mistake are drawn last, so that they lie on top.
  live links = layout.links.sorted_by(link => Int(link.flow))

  <svg viewBox="0 0 {layout.width} {layout.height}" preserveAspectRatio="none" aria-hidden="true">
    for at, link in @links key at {
      is_input =
        layout.boxes[link.to].node.subject is :figure(role) and role == selection.selected?.role
      <path class={link.flow.name} class.selected={is_input} d={layout.path(link)}/>
    }
  </svg>
}

view FigureBox(report: Report, role: Role) {
  entry = report.entry(role)
  standing = standing_of(report, role)

  name = figure_name(role, report.invoice, :page)
  tip = if may_not_fit(role, report) { some(name) } else { none }

  <FigureButton role={role} class="box" data-standing={standing.name} data-tip={tip}>
    <span class="name">{name}</span>
    <span class="value">{stated_text(entry)}</span>
    <Mark standing={standing} number={report.mistake_number(role)}/>
    <span class="sr-only">{standing.label}</span>
  </FigureButton>
}

// The supplier names the adjustments, and in UBL and CII also numbers the lines.
fn may_not_fit(role: Role, report: Report) -> Bool {
  match role {
    :basis(_) | :adjustment(_) | :total(:discounts | :charges) => true
    :line_amount(_) | :line_basis(_, _) | :line_adjustment(_, _) =>
      report.invoice.format == :standard
    :line_net(at) => report.invoice.lines[at].number != "{at + 1}"
    else => false
  }
}

view FoldedBox(report: Report, section: Section, node: Node) {
  live entries = node.figures.map(at => report.entry_at(at))
  live items = @entries.count(entry => entry.figure.role is :line_net(_) | :adjustment(_))
  live mistakes = @entries.count(entry => entry.verdict == :mistake)
  live standing: Standing = if @mistakes > 0 {
    :mistake
  } else if @entries.any(entry => entry.is_wrong()) {
    :carried
  } else {
    :right
  }

  <button
    class="plain box folded"
    data-standing={@standing.name}
    on.click={selection.select(node.next_to_unfold(report, selection.selected?.role))}
  >
    <span class="name">"{@items} more {if section == :lines { "lines" } else { "items" }}"</span>
    <span class="value">
      if @mistakes == 0 {
        "no mistake"
      } else {
        "{@mistakes} {if @mistakes == 1 { "mistake" } else { "mistakes" }}"
      }
    </span>
  </button>
}
