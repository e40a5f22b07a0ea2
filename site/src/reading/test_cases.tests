// One invoice as a supplier's program would write it in each syntax, and ways to change it.
import ./element { Element }
import ./syntax { Syntax }
import ./xml_parser { parse }

const ubl: Str = embed "test_files/ubl.xml"
const cii: Str = embed "test_files/cii.xml"

// It adds up, with 540.00 due.
pub fn real_xml(syntax: Syntax) -> Text {
  if syntax == :ubl { ubl } else { cii }
}

pub fn elements_of(xml: Str) -> List<Element> { descendants(parse(xml)) }

fn descendants(element: Element) -> List<Element> {
  element.children.flat_map(child => [child] + descendants(child))
}

// Takes changes such as "465.00>46500.00", and makes each in every element that has the first
// value.
pub fn restated(xml: Str, changes: Str) -> Text {
  var changed: Text = xml
  for change in changes.words() {
    (before, some(after)) = change.cut('>') else panic("a change has two values")
    expect changed.contains(">{before}<")
    changed = changed.replace(">{before}<", ">{after}<")
  }

  changed
}

// Adds a total VAT in Swiss francs.
pub fn with_foreign_tax(syntax: Syntax) -> Text {
  (before, added) = match syntax {
    :ubl => (
      "<cac:TaxTotal>",
      `<cac:TaxTotal><cbc:TaxAmount currencyID="CHF">104.53</cbc:TaxAmount></cac:TaxTotal>`,
    )
    :cii =>
      ("<ram:RoundingAmount>", `<ram:TaxTotalAmount currencyID="CHF">104.53</ram:TaxTotalAmount>`)
  }

  real_xml(syntax).replace(before, "{added}\n{before}")
}
