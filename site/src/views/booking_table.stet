// Each line, discount and charge with its VAT and its gross amount.
import fields
import extra/data_table
import ../rules/booking { Booking, Row, booking_for }
import ../rules/invoice { Invoice }
import ../rules/report { Report }
import ../words/names { figure_name }
import ../words/notation { page_notation }
import ./amount { cell_padding_pixels, number_pixels }
import ./unchecked { UncheckedWarning }

// The room for the table beside the diagram, at its least. Rows that need more become cards.
const table_pixels = 527

// A percent sign is this much wider than a digit.
const percent_sign_extra_pixels = 6

// A row as it's written.
pub data RowText {
  at: Size,
  name: Text,
  note: Text = "",
  rate: Text = "",
  net: Text,
  vat: Text,
  gross: Text,
}

pub RowText is fields.Fields

fn row_text(row: Row, at: Size, invoice: Invoice) -> RowText {
  rate = page_notation.percent(row.rate)
  direction = if row.shift() > 0 { "up" } else { "down" }
  RowText {
    at,
    name: match row.role {
      :line_net(line) => "Line {invoice.lines[line].number}, {invoice.lines[line].description}"
      else => figure_name(row.role, invoice, :page)
    },
    note: if row.shift() == 0 {
      ""
    } else {
      "VAT rounded {direction}, to match the total at {rate}"
    },
    rate,
    net: page_notation.amount(row.net),
    vat: page_notation.amount(row.vat),
    gross: page_notation.amount(row.gross()),
  }
}

fn sums_text(booking: Booking) -> RowText {
  RowText {
    at: booking.rows.size,
    name: "Sums",
    net: page_notation.amount(booking.net),
    vat: page_notation.amount(booking.vat),
    gross: page_notation.amount(booking.gross),
  }
}

fn columns_for(rows: [RowText]) -> List<data_table.Column> {
  [
    data_table.column("name", "Item", sortable: false, cell_class: "wrap"),
    number_column("rate", "Rate", rows.map(row => row.rate), extra: percent_sign_extra_pixels),
    number_column("net", "Net €", rows.map(row => row.net)),
    number_column("vat", "VAT €", rows.map(row => row.vat)),
    number_column("gross", "Gross €", rows.map(row => row.gross)),
  ]
}

fn number_column(field: Str, label: Str, numbers: [Text], extra: Int = 0) -> data_table.Column {
  widest = (numbers + [label]).map(number => number_pixels(number)).max() else 0
  width = widest + cell_padding_pixels + extra
  data_table.column(field, label, sortable: false, width: width, numeric: true)
}

pub view BookingTable(report: Report) {
  live booking = booking_for(report)
  live rows =
    List.filled_by(@booking.rows.size, at => row_text(@booking.rows[at], at, report.invoice))
  live sums = sums_text(@booking)
  live columns = columns_for(@rows + [@sums])
  live table = data_table.table(@rows, row => "{row.at}", @columns, is_paged: false)
  live is_too_wide = data_table.total_width(@columns) > table_pixels

  <div class="booking">
    if not report.traces.is_empty() {
      <p class="caution" data-standing="mistake">
        "This invoice has a mistake, and the amounts in this table are recomputed."
      </p>
    }
    <UncheckedWarning report={report}/>
    <data_table.Table table={@table} label="Booking" class="rows" class.in-pane={@is_too_wide}>
      view body() {
        <data_table.Rows table={@table}>
          view row(index, row) {
            <data_table.TableRow table={@table} index={index} row={row} cell={Cell} class="item"/>
          }
        </data_table.Rows>
        <data_table.TableRow
          table={@table}
          index={@rows.size}
          row={data_table.Row { id: "sums", label: @sums.name, record: @sums }}
          cell={Cell}
          class="sums"
        />
      }
    </data_table.Table>
  </div>
}

view Cell(row: RowText, field: Str) {
  match field {
    "name" => {
      <span class="name">{row.name}</span>
      if not row.note.is_empty() { <small>{row.note}</small> }
    }
    "rate" => "{row.rate}"
    "net" => "{row.net}"
    "vat" => "{row.vat}"
    else => "{row.gross}"
  }
}
