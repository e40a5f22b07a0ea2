// Writes just the UBL or CII that a test is about. It doesn't go by the reader's table of paths.
import ../reading/syntax { Syntax }

// Writes the tags of a path such as "A/B" around some contents, or nothing if there are none.
pub fn tagged(path: Str, contents: Str) -> Text {
  if contents.is_empty() { return "" }
  (name, rest) = path.cut('/')
  "<{name}>{if rest is some(inner) { tagged(inner, contents) } else { contents }}</{name}>\n"
}

pub data Category { code: Text = "S", rate: Text = "19" }

pub data TestAdjustment {
  is_charge: Bool = false,
  reason: Text = "",
  percent: Text = "",
  basis: Text = "",
  amount: Text,
  // One on a line has none.
  category: Category? = none,
}

pub data TestLine {
  number: Text = "10",
  quantity: Text = "1",
  price: Text,
  per: Text = "",
  category: Category = Category {},
  adjustments: List<TestAdjustment> = [],
  net: Text,
}

pub data TestGroup { category: Category = Category {}, base: Text, tax: Text, exemption: Text = "" }

// An amount that's empty is left out.
pub data TestInvoice {
  lines: List<TestLine>,
  adjustments: List<TestAdjustment> = [],
  groups: List<TestGroup>,
  total_lines: Text,
  discounts: Text = "",
  charges: Text = "",
  net: Text,
  tax: Text,
  gross: Text,
  prepaid: Text = "",
  rounding: Text = "",
  due: Text,
}

pub fn TestInvoice.xml(self, syntax: Syntax) -> Text {
  if syntax == :ubl { @ubl() } else { @cii() }
}

fn TestInvoice.ubl(self) -> Text {
  totals = tagged("LineExtensionAmount", @total_lines)
    + tagged("TaxExclusiveAmount", @net)
    + tagged("TaxInclusiveAmount", @gross)
    + tagged("AllowanceTotalAmount", @discounts)
    + tagged("ChargeTotalAmount", @charges)
    + tagged("PrepaidAmount", @prepaid)
    + tagged("PayableRoundingAmount", @rounding)
    + tagged("PayableAmount", @due)
  body =
    "<ID>T-1</ID><IssueDate>2026-12-01</IssueDate><DocumentCurrencyCode>EUR</DocumentCurrencyCode>"
      + tagged("AccountingSupplierParty/Party/PartyLegalEntity/RegistrationName", "Seller")
      + tagged("AccountingCustomerParty/Party/PartyLegalEntity/RegistrationName", "Buyer")
      + @adjustments.map(it => it.ubl()).join("")
      + tagged("TaxTotal", tagged("TaxAmount", @tax) + @groups.map(it => it.ubl()).join(""))
      + tagged("LegalMonetaryTotal", totals)
      + @lines.map(it => it.ubl()).join("")
  "<Invoice xmlns='urn:oasis:names:specification:ubl:schema:xsd:Invoice-2'>{body}</Invoice>"
}

fn TestInvoice.cii(self) -> Text {
  totals = tagged("LineTotalAmount", @total_lines)
    + tagged("ChargeTotalAmount", @charges)
    + tagged("AllowanceTotalAmount", @discounts)
    + tagged("TaxBasisTotalAmount", @net)
    + tagged("TaxTotalAmount", @tax)
    + tagged("RoundingAmount", @rounding)
    + tagged("GrandTotalAmount", @gross)
    + tagged("TotalPrepaidAmount", @prepaid)
    + tagged("DuePayableAmount", @due)
  settlement = tagged("InvoiceCurrencyCode", "EUR")
    + @groups.map(it => it.cii()).join("")
    + @adjustments.map(it => it.cii()).join("")
    + tagged("SpecifiedTradeSettlementHeaderMonetarySummation", totals)
  parties = tagged("SellerTradeParty/Name", "Seller") + tagged("BuyerTradeParty/Name", "Buyer")
  trade = @lines.map(it => it.cii()).join("")
    + tagged("ApplicableHeaderTradeAgreement", parties)
    + tagged("ApplicableHeaderTradeSettlement", settlement)
  heading = tagged("ID", "T-1") + tagged("IssueDateTime/DateTimeString", "20261201")
  tagged(
    "CrossIndustryInvoice",
    tagged("ExchangedDocument", heading) + tagged("SupplyChainTradeTransaction", trade),
  )
}

fn Category.ubl(self) -> Text { tagged("ID", @code) + tagged("Percent", @rate) }

fn Category.cii(self) -> Text {
  tagged("CategoryCode", @code) + tagged("RateApplicablePercent", @rate)
}

fn TestAdjustment.ubl(self) -> Text {
  parts = tagged("ChargeIndicator", "{@is_charge}")
    + tagged("AllowanceChargeReason", @reason)
    + tagged("MultiplierFactorNumeric", @percent)
    + tagged("Amount", @amount)
    + tagged("BaseAmount", @basis)
    + tagged("TaxCategory", @category?.ubl() else "")
  tagged("AllowanceCharge", parts)
}

fn TestAdjustment.cii(self) -> Text {
  parts = tagged("ChargeIndicator/Indicator", "{@is_charge}")
    + tagged("CalculationPercent", @percent)
    + tagged("BasisAmount", @basis)
    + tagged("ActualAmount", @amount)
    + tagged("Reason", @reason)
    + tagged("CategoryTradeTax", @category?.cii() else "")
  tagged("SpecifiedTradeAllowanceCharge", parts)
}

fn TestLine.ubl(self) -> Text {
  parts = tagged("ID", @number)
    + "<InvoicedQuantity unitCode='H87'>{@quantity}</InvoicedQuantity>"
    + tagged("LineExtensionAmount", @net)
    + @adjustments.map(it => it.ubl()).join("")
    + tagged("Item", tagged("Name", "Part") + tagged("ClassifiedTaxCategory", @category.ubl()))
    + tagged("Price", tagged("PriceAmount", @price) + tagged("BaseQuantity", @per))
  tagged("InvoiceLine", parts)
}

fn TestLine.cii(self) -> Text {
  price = tagged("ChargeAmount", @price) + tagged("BasisQuantity", @per)
  settlement = tagged("ApplicableTradeTax", @category.cii())
    + @adjustments.map(it => it.cii()).join("")
    + tagged("SpecifiedTradeSettlementLineMonetarySummation/LineTotalAmount", @net)
  parts = tagged("AssociatedDocumentLineDocument/LineID", @number)
    + tagged("SpecifiedTradeProduct/Name", "Part")
    + tagged("SpecifiedLineTradeAgreement/NetPriceProductTradePrice", price)
    + tagged(
      "SpecifiedLineTradeDelivery",
      "<BilledQuantity unitCode='H87'>{@quantity}</BilledQuantity>",
    )
    + tagged("SpecifiedLineTradeSettlement", settlement)
  tagged("IncludedSupplyChainTradeLineItem", parts)
}

fn TestGroup.ubl(self) -> Text {
  category = tagged("TaxCategory", @category.ubl() + tagged("TaxExemptionReason", @exemption))
  tagged("TaxSubtotal", tagged("TaxableAmount", @base) + tagged("TaxAmount", @tax) + category)
}

fn TestGroup.cii(self) -> Text {
  parts = tagged("CalculatedAmount", @tax)
    + tagged("ExemptionReason", @exemption)
    + tagged("BasisAmount", @base)
  tagged("ApplicableTradeTax", parts + @category.cii())
}

// A set of payment terms. A part that's empty is left out, and `due` is written as 2027-01-11.
pub data TestTerms {
  texts: List<Text> = [],
  due: Text = "",
  percent: Text = "",
  period: Text = "",
  unit: Text = "DAY",
}

pub fn TestTerms.xml(self, syntax: Syntax) -> Text {
  measure = if syntax == :ubl { "DurationMeasure" } else { "BasisPeriodMeasure" }
  period = tagged(measure, @period).replace("<{measure}>", "<{measure} unitCode='{@unit}'>")
  match syntax {
    :ubl => tagged(
      "PaymentTerms",
      @texts.map(text => tagged("Note", text)).join("")
        + tagged("SettlementDiscountPercent", @percent)
        + tagged("PaymentDueDate", @due)
        + tagged("SettlementPeriod", period),
    )
    :cii => tagged(
      "SpecifiedTradePaymentTerms",
      @texts.map(text => tagged("Description", text)).join("")
        + tagged("DueDateDateTime/DateTimeString", @due.replace("-", ""))
        + tagged(
          "ApplicableTradePaymentDiscountTerms",
          period + tagged("CalculationPercent", @percent),
        ),
    )
  }
}
