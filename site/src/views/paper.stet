// The invoice, laid out as it would be on paper.
import ../rules/figure { Role }
import ../rules/invoice { Invoice, Party }
import ../rules/report { Report }
import ../words/names { figure_name }
import ../words/notation { page_notation }
import ../words/terms { payable_by, terms_lines }
import ./amount { Amount, FigureButton }
import ./line_table { LineTable }
import ./method_text { MethodText }

pub view Paper(report: Report) {
  invoice = report.invoice

  <article class="paper" aria-label="Invoice {invoice.number}">
    <Heading invoice={invoice}/>
    <LineTable report={report}/>
    <TotalRows report={report}/>
    <Remarks invoice={invoice}/>
    <dl class="small-print">
      <Fact label="VAT ID" text={invoice.seller.vat_id}/>
      <Account iban={invoice.seller.iban} payee={invoice.payee_name}/>
      <Fact label="Email" text={invoice.seller.email}/>
    </dl>
  </article>
}

// A transfer needs both, so they stay together however the small print wraps.
view Account(iban: Str, payee: Str) {
  if iban.is_empty() and payee.is_empty() { return }

  <div class="account">
    if not iban.is_empty() { <dt>"IBAN"</dt><dd>{iban}</dd> }
    if not payee.is_empty() { <dt>"Payee"</dt><dd class="payee">{payee}</dd> }
  </div>
}

view Remarks(invoice: Invoice) {
  exemptions = invoice.tax_groups.values()
    .map(group => group.exemption_reason)
    .filter(reason => not reason.is_empty())

  for at, note in invoice.notes key at { <p class="remark">{note}</p> }
  <Labeled label="Tax exemption" texts={exemptions}/>
  <Labeled label="Payment terms" texts={terms_lines(invoice.payment_terms)}/>
  <Labeled label="Attachment" texts={invoice.attachment_names}/>
}

view Labeled(label: Str, texts: [Text]) {
  for at, text in texts key at { <p class="remark"><b>"{label}: "</b>{text}</p> }
}

view Heading(invoice: Invoice) {
  <header>
    <div class="seller"><Address party={invoice.seller}/></div>
    <div class="buyer"><Address party={invoice.buyer}/></div>
    <dl class="facts">
      <Fact label="Date" text={page_notation.date(invoice.issued_on)}/>
      <Fact label="Payable by" text={payable_by(invoice.payment_terms)}/>
      if invoice.delivered_on is some(day) {
        <Fact label="Delivered" text={page_notation.date(day)}/>
      }
      <Fact label="Your order" text={invoice.order}/>
      <Fact label="Your VAT ID" text={invoice.buyer.vat_id}/>
      <Fact label="Your IBAN" text={invoice.buyer.iban}/>
      <Fact label="Your email" text={invoice.buyer.email}/>
    </dl>
    <h2>"Invoice {invoice.number}"</h2>
  </header>
}

view Address(party: Party) {
  <strong>{party.name}</strong>
  <div class="street"><span>{party.street}</span><span>{party.city}</span></div>
}

view Fact(label: Str, text: Str) {
  if not text.is_empty() { <div><dt>{label}</dt><dd>{text}</dd></div> }
}

view TotalRows(report: Report) {
  live tax_roles = report.audit.entries
    .map(entry => entry.figure.role)
    .filter(role => role is :tax_base(_) | :tax(_))

  <dl class="totals">
    <TotalRow report={report} role={:total(:lines)}/>
    for at, adjustment in report.invoice.adjustments key at {
      <TotalRow report={report} role={:adjustment(at)}>
        <small>
          <MethodText
            report={report}
            method={adjustment.method}
            role={:adjustment(at)}
            basis={:basis(at)}
          />
          " · VAT {page_notation.percent(adjustment.rate)}"
        </small>
      </TotalRow>
    }
    <TotalRow report={report} role={:total(:discounts)} class="aside"/>
    <TotalRow report={report} role={:total(:charges)} class="aside"/>
    <TotalRow report={report} role={:total(:net)} class="ruled"/>
    for at, role in @tax_roles key at {
      <TotalRow report={report} role={role} class="aside"/>
    }
    <TotalRow report={report} role={:total(:tax)}/>
    <ForeignTax invoice={report.invoice}/>
    <TotalRow report={report} role={:total(:gross)} class="ruled"/>
    <TotalRow report={report} role={:total(:prepaid)}/>
    <TotalRow report={report} role={:total(:rounding)}/>
    <TotalRow report={report} role={:total(:due)} class="due"/>
  </dl>
}

// Draws nothing if the invoice has no such figure.
view TotalRow(report: Report, role: Role, children: view(), ...div) {
  at = report.position(role) else return
  is_deducted = role == :total(:prepaid) or report.entry_at(at).figure.is_deducted

  <div ...>
    <dt>{figure_name(role, report.invoice, :page)} children()</dt>
    <dd>
      if is_deducted { "−" }<Amount report={report} role={role}/>
    </dd>
  </div>
}

view ForeignTax(invoice: Invoice) {
  foreign = invoice.totals.foreign_tax else return
  beside: Role = if invoice.totals.tax is none { :total(:gross) } else { :total(:tax) }

  <div class="aside foreign">
    <dt>"Total VAT in {foreign.currency}"<small>"Not checked"</small></dt>
    <dd>
      <FigureButton role={beside} part={:foreign_tax} is_on_invoice class="factor">
        {page_notation.amount(foreign.amount.value)}
      </FigureButton>
    </dd>
  </div>
}
