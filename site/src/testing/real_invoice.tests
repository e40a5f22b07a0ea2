// One invoice as a supplier's program would write it in each syntax, and ways to change it.
import ../reading/element { Element }
import ../reading/syntax { Syntax }
import ../reading/xml_parser { parse }

const ubl: Str = embed "ubl.xml"
const cii: Str = embed "cii.xml"

// RE-2027-014, which adds up.
pub fn real_xml(syntax: Syntax) -> Text {
  if syntax == :ubl { ubl } else { cii }
}

// What the summary says of it.
pub const real_findings: List<Text> = ["This invoice adds up", "540,00 €", "540,00 €"]

pub fn elements_of(xml: Str) -> List<Element> { descendants(parse(xml)) }

fn descendants(element: Element) -> List<Element> {
  element.children.flat_map(child => [child] + descendants(child))
}

// Takes changes such as "465.00>46500.00", and makes each in every element that has the first
// value.
pub fn restated(xml: Str, changes: Str) -> Text {
  var changed: Text = xml
  for change in changes.words() {
    (before, some(after)) = change.cut('>') else panic("a change has two values")
    expect changed.contains(">{before}<")
    changed = changed.replace(">{before}<", ">{after}<")
  }

  changed
}

// Adds a total VAT in Swiss francs.
pub fn with_foreign_tax(syntax: Syntax) -> Text {
  (before, added) = match syntax {
    :ubl => (
      "<cac:TaxTotal>",
      `<cac:TaxTotal><cbc:TaxAmount currencyID="CHF">104.53</cbc:TaxAmount></cac:TaxTotal>`,
    )
    :cii =>
      ("<ram:RoundingAmount>", `<ram:TaxTotalAmount currencyID="CHF">104.53</ram:TaxTotalAmount>`)
  }

  real_xml(syntax).replace(before, "{added}\n{before}")
}

// Line 10's price per hundred is charged per piece, and all the rest carries that.
pub fn charged_per_piece(syntax: Syntax) -> Text {
  line = "465.00>46500.00 46.50>4650.00 418.50>41850.00 8.37>837.00 422.13>41025.00"
  rest = "596.13>41199.00 527.13>41130.00 15.81>1233.90 559.82>39944.60 106.37>7589.47"
  totals = "628.82>40013.60 111.20>7594.30 740.02>47607.90 540.00>47407.88"
  restated(real_xml(syntax), "{line} {rest} {totals}")
}

// The line of the file that has this text, with its line break.
pub fn line_with(xml: Str, text: Str) -> Text {
  "{xml.lines().first_where(line => line.contains(text)) else panic("no line has that text")}\n"
}

pub fn without_last_line(xml: Str) -> Text {
  line = elements_of(xml)
      .last_where(it => it.name is "InvoiceLine" | "IncludedSupplyChainTradeLineItem")
    else panic("the invoice has a line")
  xml[..line.source.start] + xml[line.source.end..]
}

// `contents` is what the payee's element holds.
pub fn with_payee(syntax: Syntax, contents: Str) -> Text {
  (before, tag) = match syntax {
    :ubl => ("<cac:PaymentMeans>", "cac:PayeeParty")
    :cii => ("<ram:SpecifiedTradeSettlementPaymentMeans>", "ram:PayeeTradeParty")
  }

  real_xml(syntax).replace(before, "<{tag}>{contents}</{tag}>\n{before}")
}

// Adds elements after the LineID of one of a CII invoice's lines.
pub fn with_marks(xml: Str, line_number: Str, marks: Str) -> Text {
  end = ">{line_number}</{if xml.contains("ram:") { "ram:" } else { "" }}LineID>"
  expect xml.contains(end)
  xml.replace(end, end + marks)
}

pub fn status(code: Str) -> Text { "<LineStatusReasonCode>{code}</LineStatusReasonCode>" }

pub fn parent(line_number: Str) -> Text { "<ParentLineID>{line_number}</ParentLineID>" }
