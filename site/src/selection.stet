// The figure that the clerk is looking into.
import ./rules/figure { Role, Source }
import ./rules/invoice { ListPrice, Quote }
import ./rules/report { Report }

// A quantity or a price is shown as a part of the figure that it goes into. What goes into none is
// shown with the figure that it stands beside.
pub type Part = amount | quantity | price | list_price | price_change | foreign_tax
pub data Selection { role: Role, part: Part }

// The windows in which views/documents.css puts the diagram beside the invoice.
const side_by_side = "(width >= 77rem)"

pub var selected: Selection? = none

// The id of the button on the page that opened the inspector.
var opener = ""

pub fn select(role: Role, part: Part = :amount) {
  @selected = Selection { role, part }
  Window.focus("inspector")
}

// The inspector may have opened over the button, so that's scrolled clear of it.
pub fn open_from(button_id: Str, role: Role, part: Part) {
  @opener = button_id
  select(role, part: part)
  Window.scroll_into_view(button_id)
}

// A diagram that's below the invoice is left alone, since the amount would scroll out of view.
pub fn open_from_invoice(button_id: Str, role: Role, part: Part) {
  if Window.matches_media(side_by_side) { Window.scroll_into_view("selected-box") }
  open_from(button_id, role, part)
}

pub fn close() {
  if @selected is none { return }
  clear()
  Window.focus(@opener)
}

pub fn clear() { @selected = none }

// Returns none if the invoice has no element for it, as when that has been edited away.
pub fn Selection.source(self, report: Report) -> Source? {
  at = try report.position(@role)
  match @part {
    :amount => report.entry_at(at).figure.source()
    :quantity => quote_of(@role, report)?.quantity.source
    :price => quote_of(@role, report)?.price.source
    :list_price => (try list_price_of(@role, report)).price?.source
    :price_change => (try list_price_of(@role, report)).change?.amount.source
    :foreign_tax => report.invoice.totals.foreign_tax?.amount.source
  }
}

fn quote_of(role: Role, report: Report) -> Quote? {
  if role is :line_amount(at) | :line_net(at) { return report.invoice.lines[at].quote }
  if report.invoice.method_of(role) is some(:quoted(quote)) { quote } else { none }
}

fn list_price_of(role: Role, report: Report) -> ListPrice? {
  if role is :line_amount(at) | :line_net(at) { report.invoice.lines[at].list_price } else { none }
}
