// The numbers on the invoice, each of which opens its working and its source.
import page
import ../rules/audit { Entry }
import ../rules/figure { Role }
import ../rules/invoice { ListPrice, Quote }
import ../rules/report { Report }
import ../selection { Part, Selection }
import ../words/names { figure_name }
import ../words/notation { page_notation }
import ./marks { Mark, standing_of }

const digit_pixels = 8

// data_table pads a cell by 12 pixels on each side.
pub const cell_padding_pixels = 24

pub fn stated_text(entry: Entry) -> Text {
  if entry.figure.presence == :missing { "missing" } else { page_notation.amount(entry.stated()) }
}

// The room that the longest of these amounts needs. No amount may ever be cut short.
pub fn amount_pixels(entries: [Entry]) -> Int {
  largest = entries.map(entry => max(entry.stated().abs(), entry.correct.abs())).max() else 0
  number_pixels(page_notation.amount(-largest))
}

pub fn number_pixels(number: Str) -> Int { number.char_count() * digit_pixels }

// A wrong amount has the correct one pencilled in below it.
pub view Amount(report: Report, role: Role) {
  entry = report.entry(role)
  standing = standing_of(report, role)
  text = stated_text(entry)

  <span class="amount" data-standing={standing.name}>
    <FigureButton
      role={role}
      is_on_invoice
      class="stated"
      aria-label="{figure_name(role, report.invoice, :page)}: {text}. {standing.label}"
    >
      {text}
    </FigureButton>
    <Mark standing={standing} number={report.mistake_number(role)}/>
    if entry.is_wrong() {
      <span class="sr-only">"should be"</span>
      <span class="correction">{page_notation.amount(entry.correct)}</span>
    }
  </span>
}

// `role` is the figure that the quantity and the price go into.
pub view QuoteText(quote: Quote, role: Role) {
  <FigureButton role={role} part={:quantity} is_on_invoice class="factor">
    {page_notation.number(quote.quantity.value)}
  </FigureButton>
  " {quote.unit} at "
  <FigureButton role={role} part={:price} is_on_invoice class="factor">
    "{page_notation.price(quote.price.value)} €"
  </FigureButton>
  if quote.per > 1 { " per {quote.per}" }
}

pub view ListPriceText(list: ListPrice, role: Role) {
  "List price"
  if list.price is some(price) {
    " "
    <FigureButton role={role} part={:list_price} is_on_invoice class="factor">
      "{page_notation.price(price.value)} €"
    </FigureButton>
  }
  if list.change is some(change) {
    if change.kind == :discount { " less " } else { " plus " }
    <FigureButton role={role} part={:price_change} is_on_invoice class="factor">
      "{page_notation.price(change.amount.value)} €"
    </FigureButton>
  }
  if list.per > 1 { " per {list.per}" }
}

pub view FigureButton(
  role: Role,
  part: Part = :amount,
  is_on_invoice: Bool = false,
  children: view(),
  ...button,
) {
  var id = page.uuid()

  fn open() {
    if is_on_invoice {
      selection.open_from_invoice("figure-{@id}", role, part)
    } else {
      selection.open_from("figure-{@id}", role, part)
    }
  }

  <button
    id="figure-{@id}"
    class="plain"
    aria-current={selection.selected == Selection { role, part }}
    on.click={open()}
    ...
  >
    children()
  </button>
}
