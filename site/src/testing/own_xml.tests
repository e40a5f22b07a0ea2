// Writes just the XML that a test is about, in the page's own format.
import ../rules/money { Euros, Money, Percent }

pub fn invoice_xml(body: Str) -> Text {
  parties = "<Seller><Name>Seller</Name></Seller><Buyer><Name>Buyer</Name></Buyer>"
  "<Invoice><Number>T-1</Number><IssueDate>2026-12-01</IssueDate>{parties}{body}</Invoice>"
}

pub fn group_xml(rate: Percent, base: Money, tax: Money) -> Text {
  "<TaxGroup><TaxRate>{rate}</TaxRate><Base>{base}</Base><Tax>{tax}</Tax></TaxGroup>"
}

pub fn totals_xml(lines: Money, net: Money, tax: Money, gross: Money? = none) -> Text {
  due: Euros = gross else (net + tax)
  rest = "<Gross>{due}</Gross><Due>{due}</Due>"
  "<Totals><Lines>{lines}</Lines><Net>{net}</Net><Tax>{tax}</Tax>{rest}</Totals>"
}

pub fn line_xml(price: Money, net: Money, rate: Percent) -> Text {
  quote = "<Quantity>1</Quantity><Price>{price}</Price>"
  "<Line><Description>Part</Description>{quote}<TaxRate>{rate}</TaxRate><Net>{net}</Net></Line>"
}

pub fn freight_xml(amount: Money) -> Text {
  "<Charge><Reason>Freight</Reason><TaxRate>19</TaxRate><Amount>{amount}</Amount></Charge>"
}

pub fn rebate_xml(percent: Percent, amount: Money) -> Text {
  parts = "<Reason>Rebate</Reason><Percent>{percent}</Percent><TaxRate>19</TaxRate>"
  "<Discount>{parts}<Amount>{amount}</Amount></Discount>"
}
