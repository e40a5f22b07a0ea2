// Writes just the XML that a test is about.
import ./money { Euros, Money, Percent }

pub fn invoice_xml(body: Str) -> Text {
  parties = "<Seller><Name>Seller</Name></Seller><Buyer><Name>Buyer</Name></Buyer>"
  "<Invoice><Number>T-1</Number><IssueDate>2026-12-01</IssueDate>{parties}{body}</Invoice>"
}

pub fn group_xml(rate: Percent, base: Money, tax: Money) -> Text {
  "<TaxGroup><TaxRate>{rate}</TaxRate><Base>{base}</Base><Tax>{tax}</Tax></TaxGroup>"
}

pub fn totals_xml(lines: Money, net: Money, tax: Money, gross: Money? = none) -> Text {
  due: Euros = gross else (net + tax)
  rest = "<Gross>{due}</Gross><Due>{due}</Due>"
  "<Totals><Lines>{lines}</Lines><Net>{net}</Net><Tax>{tax}</Tax>{rest}</Totals>"
}

pub fn line_xml(price: Money, net: Money, rate: Percent) -> Text {
  quote = "<Quantity>1</Quantity><Price>{price}</Price>"
  "<Line><Description>Part</Description>{quote}<TaxRate>{rate}</TaxRate><Net>{net}</Net></Line>"
}

// Each line is worth 10.00. Those at the `wrong` positions state 11.00, which the totals carry.
pub fn long_invoice_xml(line_count: Size, wrong: [Size]) -> Text {
  lines = List.filled_by(line_count, at => line_xml(10, if wrong.has(at) { 11 } else { 10 }, 19))
  euros = 10 * line_count + wrong.size
  (net, tax) = (Euros(euros), Euros.units(19 * euros))
  invoice_xml("\n{lines.join("\n")}\n{group_xml(19, net, tax)}\n{totals_xml(net, net, tax)}")
}

pub fn freight_xml(amount: Money) -> Text {
  "<Charge><Reason>Freight</Reason><TaxRate>19</TaxRate><Amount>{amount}</Amount></Charge>"
}

pub fn rebate_xml(percent: Percent, amount: Money) -> Text {
  terms = "<Reason>Rebate</Reason><Percent>{percent}</Percent><TaxRate>19</TaxRate>"
  "<Discount>{terms}<Amount>{amount}</Amount></Discount>"
}

// Forty lines at two rates, with freight and a rebate. Line 1's price per hundred is charged per
// piece, which the rest carries.
pub fn wide_invoice_xml() -> Text {
  first = line_xml(25, 12_500, 19).replace(">1<", ">500<").replace("<Price>", "<Price per='100'>")
  lines = first + line_xml(10, 10, 19).repeat(37) + line_xml(10, 10, 7).repeat(2)
  groups = group_xml(19, 12_533.90, 2381.44) + group_xml(7, 20, 1.40)
  rest = freight_xml(50) + rebate_xml(3, 386.10) + groups + totals_xml(12_890, 12_553.90, 2382.84)
  invoice_xml(lines + rest)
}
