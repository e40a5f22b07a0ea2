// The invoice's lines.
import fields
import extra/data_table
import ../rules/figure { Role }
import ../rules/report { Report }
import ../words/notation
import ./amount { Amount, QuoteText }

pub data LineRow { at: Size, description: Text }
pub LineRow is fields.Fields

const columns = [
  data_table.column("description", "Item", sortable: false, cell_class: "wrap"),
  data_table.column("amount", "Amount", width: 104, numeric: true, has_data: false),
  data_table.column("discount", "Discount", width: 120, numeric: true, has_data: false),
  data_table.column("net", "Net €", width: 104, numeric: true, has_data: false),
]

pub view LineTable(report: Report) {
  live lines = report.invoice.lines
  live rows = List.filled_by(@lines.size, at => LineRow { at, description: @lines[at].description })
  live has_discounts = @lines.any(line => line.discount is not none)
  live shown = columns.filter(column => @has_discounts or column.field is "description" | "net")
  live table = data_table.table(@rows, row => "{row.at}", @shown, is_paged: false)

  <data_table.Table table={@table} label="Invoice lines" class="lines">
    view cell(row, field) { <Cell report={report} at={row.at} field={field}/> }
  </data_table.Table>
}

view Cell(report: Report, at: Size, field: Str) {
  line = report.invoice.lines.get(at) else return

  priced: Role = if line.discount is none { :line_net(at) } else { :line_amount(at) }

  match field {
    "description" => <div class="item">
      <span class="position">"{at + 1}"</span>
      <span class="description">{line.description}</span>
      <small>
        <QuoteText quote={line.quote} role={priced}/>" · VAT {notation.percent(line.rate)}"
      </small>
    </div>
    "amount" => if line.discount is not none { <Amount report={report} role={:line_amount(at)}/> }
    "discount" => if line.discount is some(discount) {
      if discount.percent is some(percent) {
        <small class="rate">{notation.percent(percent)}</small>
      }
      <Amount report={report} role={:line_discount(at)}/>
    }
    else => <Amount report={report} role={:line_net(at)}/>
  }
}
