// Writes just the UBL or CII that a test is about. It doesn't go by the reader's table of paths.
import ./syntax { Syntax }

// Writes the tags of a path such as "A/B" around some contents, or nothing if there are none.
pub fn tagged(path: Str, contents: Str) -> Text {
  if contents.is_empty() { return "" }
  (name, rest) = path.cut('/')
  "<{name}>{if rest is some(inner) { tagged(inner, contents) } else { contents }}</{name}>\n"
}

pub data Category { code: Text = "S", rate: Text = "19" }

pub data TestAdjustment {
  is_charge: Bool = false,
  reason: Text = "",
  percent: Text = "",
  basis: Text = "",
  amount: Text,
  // One on a line has none.
  category: Category? = none,
}

pub data TestLine {
  number: Text = "10",
  quantity: Text = "1",
  price: Text,
  per: Text = "",
  category: Category = Category {},
  adjustments: List<TestAdjustment> = [],
  net: Text,
}

pub data TestGroup { category: Category = Category {}, base: Text, tax: Text, exemption: Text = "" }

// An amount that's empty is left out.
pub data TestInvoice {
  lines: List<TestLine>,
  adjustments: List<TestAdjustment> = [],
  groups: List<TestGroup>,
  total_lines: Text,
  discounts: Text = "",
  charges: Text = "",
  net: Text,
  tax: Text,
  gross: Text,
  prepaid: Text = "",
  rounding: Text = "",
  due: Text,
}

pub fn TestInvoice.xml(self, syntax: Syntax) -> Text {
  if syntax == :ubl { @ubl() } else { @cii() }
}

fn TestInvoice.ubl(self) -> Text {
  totals = tagged("LineExtensionAmount", @total_lines)
    + tagged("TaxExclusiveAmount", @net)
    + tagged("TaxInclusiveAmount", @gross)
    + tagged("AllowanceTotalAmount", @discounts)
    + tagged("ChargeTotalAmount", @charges)
    + tagged("PrepaidAmount", @prepaid)
    + tagged("PayableRoundingAmount", @rounding)
    + tagged("PayableAmount", @due)
  body =
    "<ID>T-1</ID><IssueDate>2026-12-01</IssueDate><DocumentCurrencyCode>EUR</DocumentCurrencyCode>"
      + tagged("AccountingSupplierParty/Party/PartyLegalEntity/RegistrationName", "Seller")
      + tagged("AccountingCustomerParty/Party/PartyLegalEntity/RegistrationName", "Buyer")
      + @adjustments.map(it => it.ubl()).join("")
      + tagged("TaxTotal", tagged("TaxAmount", @tax) + @groups.map(it => it.ubl()).join(""))
      + tagged("LegalMonetaryTotal", totals)
      + @lines.map(it => it.ubl()).join("")
  "<Invoice xmlns='urn:oasis:names:specification:ubl:schema:xsd:Invoice-2'>{body}</Invoice>"
}

fn TestInvoice.cii(self) -> Text {
  totals = tagged("LineTotalAmount", @total_lines)
    + tagged("ChargeTotalAmount", @charges)
    + tagged("AllowanceTotalAmount", @discounts)
    + tagged("TaxBasisTotalAmount", @net)
    + tagged("TaxTotalAmount", @tax)
    + tagged("RoundingAmount", @rounding)
    + tagged("GrandTotalAmount", @gross)
    + tagged("TotalPrepaidAmount", @prepaid)
    + tagged("DuePayableAmount", @due)
  settlement = tagged("InvoiceCurrencyCode", "EUR")
    + @groups.map(it => it.cii()).join("")
    + @adjustments.map(it => it.cii()).join("")
    + tagged("SpecifiedTradeSettlementHeaderMonetarySummation", totals)
  parties = tagged("SellerTradeParty/Name", "Seller") + tagged("BuyerTradeParty/Name", "Buyer")
  trade = @lines.map(it => it.cii()).join("")
    + tagged("ApplicableHeaderTradeAgreement", parties)
    + tagged("ApplicableHeaderTradeSettlement", settlement)
  heading = tagged("ID", "T-1") + tagged("IssueDateTime/DateTimeString", "20261201")
  tagged(
    "CrossIndustryInvoice",
    tagged("ExchangedDocument", heading) + tagged("SupplyChainTradeTransaction", trade),
  )
}

fn Category.ubl(self) -> Text { tagged("ID", @code) + tagged("Percent", @rate) }

fn Category.cii(self) -> Text {
  tagged("CategoryCode", @code) + tagged("RateApplicablePercent", @rate)
}

fn TestAdjustment.ubl(self) -> Text {
  parts = tagged("ChargeIndicator", "{@is_charge}")
    + tagged("AllowanceChargeReason", @reason)
    + tagged("MultiplierFactorNumeric", @percent)
    + tagged("Amount", @amount)
    + tagged("BaseAmount", @basis)
    + tagged("TaxCategory", @category?.ubl() else "")
  tagged("AllowanceCharge", parts)
}

fn TestAdjustment.cii(self) -> Text {
  parts = tagged("ChargeIndicator/Indicator", "{@is_charge}")
    + tagged("CalculationPercent", @percent)
    + tagged("BasisAmount", @basis)
    + tagged("ActualAmount", @amount)
    + tagged("Reason", @reason)
    + tagged("CategoryTradeTax", @category?.cii() else "")
  tagged("SpecifiedTradeAllowanceCharge", parts)
}

fn TestLine.ubl(self) -> Text {
  parts = tagged("ID", @number)
    + "<InvoicedQuantity unitCode='H87'>{@quantity}</InvoicedQuantity>"
    + tagged("LineExtensionAmount", @net)
    + @adjustments.map(it => it.ubl()).join("")
    + tagged("Item", tagged("Name", "Part") + tagged("ClassifiedTaxCategory", @category.ubl()))
    + tagged("Price", tagged("PriceAmount", @price) + tagged("BaseQuantity", @per))
  tagged("InvoiceLine", parts)
}

fn TestLine.cii(self) -> Text {
  price = tagged("ChargeAmount", @price) + tagged("BasisQuantity", @per)
  settlement = tagged("ApplicableTradeTax", @category.cii())
    + @adjustments.map(it => it.cii()).join("")
    + tagged("SpecifiedTradeSettlementLineMonetarySummation/LineTotalAmount", @net)
  parts = tagged("AssociatedDocumentLineDocument/LineID", @number)
    + tagged("SpecifiedTradeProduct/Name", "Part")
    + tagged("SpecifiedLineTradeAgreement/NetPriceProductTradePrice", price)
    + tagged(
      "SpecifiedLineTradeDelivery",
      "<BilledQuantity unitCode='H87'>{@quantity}</BilledQuantity>",
    )
    + tagged("SpecifiedLineTradeSettlement", settlement)
  tagged("IncludedSupplyChainTradeLineItem", parts)
}

fn TestGroup.ubl(self) -> Text {
  category = tagged("TaxCategory", @category.ubl() + tagged("TaxExemptionReason", @exemption))
  tagged("TaxSubtotal", tagged("TaxableAmount", @base) + tagged("TaxAmount", @tax) + category)
}

fn TestGroup.cii(self) -> Text {
  parts = tagged("CalculatedAmount", @tax)
    + tagged("ExemptionReason", @exemption)
    + tagged("BasisAmount", @base)
  tagged("ApplicableTradeTax", parts + @category.cii())
}

// A set of payment terms. A part that's empty is left out, and `due` is written as 2027-01-11.
pub data TestTerms {
  texts: List<Text> = [],
  due: Text = "",
  percent: Text = "",
  period: Text = "",
  unit: Text = "DAY",
}

fn TestTerms.xml(self, syntax: Syntax) -> Text {
  measure = if syntax == :ubl { "DurationMeasure" } else { "BasisPeriodMeasure" }
  period = tagged(measure, @period).replace("<{measure}>", "<{measure} unitCode='{@unit}'>")
  match syntax {
    :ubl => tagged(
      "PaymentTerms",
      @texts.map(text => tagged("Note", text)).join("")
        + tagged("SettlementDiscountPercent", @percent)
        + tagged("PaymentDueDate", @due)
        + tagged("SettlementPeriod", period),
    )
    :cii => tagged(
      "SpecifiedTradePaymentTerms",
      @texts.map(text => tagged("Description", text)).join("")
        + tagged("DueDateDateTime/DateTimeString", @due.replace("-", ""))
        + tagged(
          "ApplicableTradePaymentDiscountTerms",
          period + tagged("CalculationPercent", @percent),
        ),
    )
  }
}

// The simple invoice, with these terms.
pub fn xml_with_terms(sets: [TestTerms], syntax: Syntax) -> Text {
  before = if syntax == :ubl { "<TaxTotal>" } else { "<InvoiceCurrencyCode>" }
  simple_invoice()
    .xml(syntax)
    .replace(before, sets.map(terms => terms.xml(syntax)).join("") + before)
}

// 500 pieces at 25.00 per 100, and 15.00 of freight. It adds up.
pub fn simple_invoice() -> TestInvoice {
  TestInvoice {
    lines: [TestLine { quantity: "500", price: "25.00", per: "100", net: "125.00" }],
    adjustments: [TestAdjustment { is_charge: true, amount: "15.00", category: Category {} }],
    groups: [TestGroup { base: "140.00", tax: "26.60" }],
    total_lines: "125",
    net: "140",
    tax: "26.6",
    gross: "166.6",
    due: "166.60",
  }
}

// 500 pieces at 25.00 per 100, charged per piece, less a flat 10.00. The buyer owes the VAT.
pub fn per_piece_invoice() -> TestInvoice {
  (category, net) = (Category { code: "AE", rate: "0" }, "12490.00")
  adjustments: List<TestAdjustment> = [TestAdjustment { amount: "10.00" }]
  TestInvoice {
    lines: [TestLine { quantity: "500", price: "25.00", per: "100", category, adjustments, net }],
    groups: [TestGroup { category, base: net, tax: "0.00", exemption: "Reverse charge" }],
    total_lines: net,
    net,
    tax: "0.00",
    gross: net,
    due: net,
  }
}

// Each line is worth 1,000.00 at 0%, less `steps` flat discounts of 1.00, and the invoice has 100
// more. Each has a basis that rests on those before it. The last line's net is 1.00 too high.
pub fn crowded_invoice(line_count: Size, steps: Size) -> TestInvoice {
  category = Category { code: "Z", rate: "0" }
  adjustments = List.filled_by(steps, at => TestAdjustment { basis: "{1000 - at}", amount: "1" })
  sum = line_count * (1000 - steps) + 1
  net = "{sum - 100}"
  TestInvoice {
    lines: List.filled_by(line_count, at => TestLine {
      number: "{at + 1}",
      price: "1000",
      category,
      adjustments,
      net: "{1000 - steps + Int(at + 1 == line_count)}",
    }),
    adjustments: List.filled_by(100, at => TestAdjustment {
      basis: "{sum - at}",
      amount: "1",
      category,
    }),
    groups: [TestGroup { category, base: net, tax: "0" }],
    total_lines: "{sum}",
    discounts: "100",
    net,
    tax: "0",
    gross: net,
    due: net,
  }
}

// The simple invoice, with all that's shown beside the figures.
pub fn wordy_xml(syntax: Syntax) -> Text {
  var invoice = simple_invoice()
  invoice.groups.push(TestGroup {
    category: Category { code: "AE", rate: "0" },
    base: "0",
    tax: "0",
    exemption: "Reverse charge",
  })

  var xml = invoice.xml(syntax)
  for (before, added) in if syntax == :ubl { ubl_words() } else { cii_words() } {
    (start, some(rest)) = xml.cut_text(before) else panic("the invoice has that tag")
    xml = "{start}{added}{before}{rest}"
  }

  xml
}

fn ubl_words() -> List<(Text, Text)> {
  address = "<StreetName>Weg 1</StreetName><AdditionalStreetName>Halle 2</AdditionalStreetName><CityName>Linz</CityName><PostalZone>4020</PostalZone>"
  [
    (
      "<DocumentCurrencyCode>",
      "<DueDate>2026-12-31</DueDate><Note>#AAI#Ab Werk</Note><Note>Danke</Note>",
    ),
    (
      "<TaxTotal>",
      tagged("OrderReference/ID", "B-1") + tagged("Delivery/ActualDeliveryDate", "2026-11-30"),
    ),
    ("<TaxTotal>", tagged("PaymentTerms/Note", "30 Tage netto")),
    (
      "<TaxTotal>",
      ["AT01", "AT02"].map(iban => tagged("PaymentMeans/PayeeFinancialAccount/ID", iban)).join(""),
    ),
    ("<TaxTotal>", tagged("AdditionalDocumentReference/ID", "Projekt 7")),
    (
      "<TaxTotal>",
      tagged(
        "AdditionalDocumentReference/Attachment",
        "<EmbeddedDocumentBinaryObject filename='a.pdf'>QQ==</EmbeddedDocumentBinaryObject>",
      ),
    ),
    (
      "<TaxTotal>",
      tagged(
        "AdditionalDocumentReference",
        "<ID>Zeugnis</ID>" + tagged("Attachment/ExternalReference/URI", "urn:z"),
      ),
    ),
    ("<PartyLegalEntity>", "<EndpointID schemeID='EM'>post@seller.example</EndpointID>"),
    (
      "<PartyLegalEntity>",
      tagged("PostalAddress", address + tagged("Country/IdentificationCode", "AT")),
    ),
    (
      "<PartyLegalEntity>",
      tagged("PartyTaxScheme", "<CompanyID>12/345</CompanyID>" + tagged("TaxScheme/ID", "FC")),
    ),
    (
      "<PartyLegalEntity>",
      tagged("PartyTaxScheme", "<CompanyID>ATU1</CompanyID>" + tagged("TaxScheme/ID", "VAT")),
    ),
    ("<InvoicedQuantity", "<Note>Charge 88</Note>"),
  ]
}

fn cii_words() -> List<(Text, Text)> {
  address = "<PostcodeCode>4020</PostcodeCode><LineOne>Weg 1</LineOne><LineTwo>Halle 2</LineTwo><CityName>Linz</CityName><CountryID>AT</CountryID>"
  account = "SpecifiedTradeSettlementPaymentMeans/PayeePartyCreditorFinancialAccount/IBANID"
  delivery =
    "ApplicableHeaderTradeDelivery/ActualDeliverySupplyChainEvent/OccurrenceDateTime/DateTimeString"
  terms = "<Description>30 Tage netto</Description>"
    + tagged("DueDateDateTime/DateTimeString", "20261231")
  agreed = "</ApplicableHeaderTradeAgreement>"
  [
    (
      "</ExchangedDocument>",
      ["Ab Werk", "Danke"].map(note => tagged("IncludedNote/Content", note)).join(""),
    ),
    ("<ApplicableHeaderTradeSettlement>", tagged(delivery, "20261130")),
    ("<InvoiceCurrencyCode>", tagged("SpecifiedTradePaymentTerms", terms)),
    ("<InvoiceCurrencyCode>", tagged(account, "AT01") + tagged(account, "AT02")),
    (agreed, tagged("BuyerOrderReferencedDocument/IssuerAssignedID", "B-1")),
    (agreed, tagged("AdditionalReferencedDocument/IssuerAssignedID", "Projekt 7")),
    (
      agreed,
      tagged(
        "AdditionalReferencedDocument",
        "<AttachmentBinaryObject filename='a.pdf'>QQ==</AttachmentBinaryObject>",
      ),
    ),
    (
      agreed,
      tagged(
        "AdditionalReferencedDocument",
        "<IssuerAssignedID>Zeugnis</IssuerAssignedID><URIID>urn:z</URIID>",
      ),
    ),
    (
      "</SellerTradeParty>",
      tagged("URIUniversalCommunication", "<URIID schemeID='EM'>post@seller.example</URIID>"),
    ),
    ("</SellerTradeParty>", tagged("PostalTradeAddress", address)),
    ("</SellerTradeParty>", tagged("SpecifiedTaxRegistration", "<ID schemeID='FC'>12/345</ID>")),
    ("</SellerTradeParty>", tagged("SpecifiedTaxRegistration", "<ID schemeID='VA'>ATU1</ID>")),
    ("</AssociatedDocumentLineDocument>", tagged("IncludedNote/Content", "Charge 88")),
  ]
}
