// The invoice's lines.
import fields
import extra/data_table
import ../rules/figure { Role }
import ../rules/invoice { Format, Line }
import ../rules/report { Report }
import ../words/names { line_adjustment_name }
import ../words/notation { page_notation }
import ./amount { Amount, ListPriceText, QuoteText, amount_pixels }
import ./method_text { MethodText }

// The room on the invoice, on an office screen. Rows that need more become cards.
const paper_pixels = 575

pub data LineRow { at: Size, description: Text }
pub LineRow is fields.Fields

// In the page's own format, a line has one discount at most, which stands beside it in columns. One
// in UBL or CII may have many discounts and charges, so they stand below it.
type Arrangement = no_adjustments | beside | below

fn arrangement_of(line: Line, format: Format) -> Arrangement {
  if line.adjustments.is_empty() { return :no_adjustments }
  if format == :own { :beside } else { :below }
}

fn columns_for(report: Report) -> List<data_table.Column> {
  // Beside its amount, a cell has a mark, and a discount also has its percentage. If that's
  // long, the amount goes below it.
  width = amount_pixels(report.audit.entries) + 34
  invoice = report.invoice
  has_none_beside = invoice.lines.all(line => arrangement_of(line, invoice.format) != :beside)

  [
    data_table.column("description", "Item", sortable: false, cell_class: "wrap"),
    amount_column("amount", "Amount", width, has_none_beside),
    amount_column("discount", "Discount", width + 30, has_none_beside),
    amount_column("net", "Net €", width, false),
  ]
}

fn amount_column(
  field: Str,
  label: Str,
  width: data_table.Width,
  hidden: Bool,
) -> data_table.Column {
  data_table.column(
    field,
    label,
    hidden: hidden,
    width: width,
    numeric: true,
    cell_class: "wrap",
    has_data: false,
  )
}

pub view LineTable(report: Report) {
  live lines = report.invoice.lines
  live rows = List.filled_by(@lines.size, at => LineRow { at, description: @lines[at].description })
  live columns = columns_for(report)
  live table = data_table.table(@rows, row => "{row.at}", @columns, is_paged: false)
  live is_too_wide = data_table.total_width(@table.visible_columns) > paper_pixels

  <data_table.Table table={@table} label="Invoice lines" class="lines" class.in-pane={@is_too_wide}>
    view cell(row, field) { <Cell report={report} at={row.at} field={field}/> }
  </data_table.Table>
}

view Cell(report: Report, at: Size, field: Str) {
  line = report.invoice.lines.get(at) else return

  priced: Role = if line.adjustments.is_empty() { :line_net(at) } else { :line_amount(at) }
  arrangement = arrangement_of(line, report.invoice.format)

  match field {
    "description" => <div class="item">
      <span class="position">{line.number}</span>
      <span class="description">{line.description}</span>
      <small>
        <QuoteText quote={line.quote} role={priced}/>" · VAT {page_notation.percent(line.rate)}"
      </small>
      if line.list_price is some(list) {
        <small><ListPriceText list={list} role={priced}/></small>
      }
      for number, note in line.notes key number { <small>{note}</small> }
      if arrangement == :below {
        <AdjustmentsBelow report={report} line={line} at={at}/>
      }
    </div>
    "amount" => if arrangement == :beside { <Amount report={report} role={:line_amount(at)}/> }
    "discount" => if arrangement == :beside and line.adjustments is [discount] {
      if discount.method is :percent_of_goods(percent) {
        <small class="rate">{page_notation.percent(percent)}</small>
      }
      <Amount report={report} role={:line_adjustment(at, 0)}/>
    }
    else => <Amount report={report} role={:line_net(at)}/>
  }
}

view AdjustmentsBelow(report: Report, line: Line, at: Size) {
  <dl class="adjustments">
    <div><dt>"Amount"</dt><dd><Amount report={report} role={:line_amount(at)}/></dd></div>
    for place, adjustment in line.adjustments key place {
      <div>
        <dt>
          <span class="reason">{line_adjustment_name(line, place, :page)}</span>
          if adjustment.method is not :flat(none) {
            <span class="method">
              <MethodText
                report={report}
                method={adjustment.method}
                role={:line_adjustment(at, place)}
                basis={:line_basis(at, place)}
              />
            </span>
          }
        </dt>
        <dd>
          if adjustment.kind == :discount { "−" } else { "+" }
          <Amount report={report} role={:line_adjustment(at, place)}/>
        </dd>
      </div>
    }
  </dl>
}
