import icons { Icon }
import ./reading/reader { read_invoice }
import ./rules/report { Report }
import ./samples { Sample }
import ./views/paper { Paper }

live report = Report(read_invoice(Sample.per_hundred.xml)) catch _ {
  panic("the sample can be read")
}

view Page() {
  <div class="app">
    <header class="top-bar">
      <h1><Icon name={icons.receipt_euro}/>"Electronic Invoice Opened"</h1>
    </header>
    <main><Paper report={@report}/></main>
  </div>
}
