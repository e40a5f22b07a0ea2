// Invoices in UBL and CII that several tests use.
import ../reading/syntax { Syntax }
import ./standard_xml {
  Category, TestAdjustment, TestGroup, TestInvoice, TestLine, TestTerms, tagged,
}

// 500 pieces at 25.00 per 100, and 15.00 of freight. It adds up.
pub fn simple_invoice() -> TestInvoice {
  TestInvoice {
    lines: [TestLine { quantity: "500", price: "25.00", per: "100", net: "125.00" }],
    adjustments: [TestAdjustment { is_charge: true, amount: "15.00", category: Category {} }],
    groups: [TestGroup { base: "140.00", tax: "26.60" }],
    total_lines: "125",
    net: "140",
    tax: "26.6",
    gross: "166.6",
    due: "166.60",
  }
}

// The simple invoice, with these terms.
pub fn xml_with_terms(sets: [TestTerms], syntax: Syntax) -> Text {
  before = if syntax == :ubl { "<TaxTotal>" } else { "<InvoiceCurrencyCode>" }
  simple_invoice()
    .xml(syntax)
    .replace(before, sets.map(terms => terms.xml(syntax)).join("") + before)
}

// 500 pieces at 25.00 per 100, charged per piece, less a flat 10.00. The buyer owes the VAT.
pub fn per_piece_invoice() -> TestInvoice {
  (category, net) = (Category { code: "AE", rate: "0" }, "12490.00")
  adjustments: List<TestAdjustment> = [TestAdjustment { amount: "10.00" }]
  TestInvoice {
    lines: [TestLine { quantity: "500", price: "25.00", per: "100", category, adjustments, net }],
    groups: [TestGroup { category, base: net, tax: "0.00", exemption: "Reverse charge" }],
    total_lines: net,
    net,
    tax: "0.00",
    gross: net,
    due: net,
  }
}

// Each line is worth 1,000.00 at 0%, less `discounts` flat discounts of 1.00, and the invoice has
// 100 more. Each has a basis that rests on those before it. The last line's net is 1.00 too high.
pub fn crowded_invoice(line_count: Size, discounts: Size) -> TestInvoice {
  category = Category { code: "Z", rate: "0" }
  adjustments =
    List.filled_by(discounts, at => TestAdjustment { basis: "{1000 - at}", amount: "1" })
  sum = line_count * (1000 - discounts) + 1
  net = "{sum - 100}"
  TestInvoice {
    lines: List.filled_by(line_count, at => TestLine {
      number: "{at + 1}",
      price: "1000",
      category,
      adjustments,
      net: "{1000 - discounts + Int(at + 1 == line_count)}",
    }),
    adjustments: List.filled_by(100, at => TestAdjustment {
      basis: "{sum - at}",
      amount: "1",
      category,
    }),
    groups: [TestGroup { category, base: net, tax: "0" }],
    total_lines: "{sum}",
    discounts: "100",
    net,
    tax: "0",
    gross: net,
    due: net,
  }
}

// The simple invoice, with all that's shown beside the figures.
pub fn wordy_xml(syntax: Syntax) -> Text {
  var invoice = simple_invoice()
  invoice.groups.push(TestGroup {
    category: Category { code: "AE", rate: "0" },
    base: "0",
    tax: "0",
    exemption: "Reverse charge",
  })

  var xml = invoice.xml(syntax)
  for (before, added) in if syntax == :ubl { ubl_words() } else { cii_words() } {
    (start, some(rest)) = xml.cut_text(before) else panic("the invoice has that tag")
    xml = "{start}{added}{before}{rest}"
  }

  xml
}

fn ubl_words() -> List<(Text, Text)> {
  address = "<StreetName>Weg 1</StreetName><AdditionalStreetName>Halle 2</AdditionalStreetName><CityName>Linz</CityName><PostalZone>4020</PostalZone>"
  [
    (
      "<DocumentCurrencyCode>",
      "<DueDate>2026-12-31</DueDate><Note>#AAI#Ab Werk</Note><Note>Danke</Note>",
    ),
    (
      "<TaxTotal>",
      tagged("OrderReference/ID", "B-1") + tagged("Delivery/ActualDeliveryDate", "2026-11-30"),
    ),
    ("<TaxTotal>", tagged("PaymentTerms/Note", "30 Tage netto")),
    (
      "<TaxTotal>",
      ["AT01", "AT02"].map(iban => tagged("PaymentMeans/PayeeFinancialAccount/ID", iban)).join(""),
    ),
    ("<TaxTotal>", tagged("AdditionalDocumentReference/ID", "Projekt 7")),
    (
      "<TaxTotal>",
      tagged(
        "AdditionalDocumentReference/Attachment",
        "<EmbeddedDocumentBinaryObject filename='a.pdf'>QQ==</EmbeddedDocumentBinaryObject>",
      ),
    ),
    (
      "<TaxTotal>",
      tagged(
        "AdditionalDocumentReference",
        "<ID>Zeugnis</ID>" + tagged("Attachment/ExternalReference/URI", "urn:z"),
      ),
    ),
    ("<PartyLegalEntity>", "<EndpointID schemeID='EM'>post@seller.example</EndpointID>"),
    (
      "<PartyLegalEntity>",
      tagged("PostalAddress", address + tagged("Country/IdentificationCode", "AT")),
    ),
    (
      "<PartyLegalEntity>",
      tagged("PartyTaxScheme", "<CompanyID>12/345</CompanyID>" + tagged("TaxScheme/ID", "FC")),
    ),
    (
      "<PartyLegalEntity>",
      tagged("PartyTaxScheme", "<CompanyID>ATU1</CompanyID>" + tagged("TaxScheme/ID", "VAT")),
    ),
    ("<InvoicedQuantity", "<Note>Charge 88</Note>"),
  ]
}

fn cii_words() -> List<(Text, Text)> {
  address = "<PostcodeCode>4020</PostcodeCode><LineOne>Weg 1</LineOne><LineTwo>Halle 2</LineTwo><CityName>Linz</CityName><CountryID>AT</CountryID>"
  account = "SpecifiedTradeSettlementPaymentMeans/PayeePartyCreditorFinancialAccount/IBANID"
  delivery =
    "ApplicableHeaderTradeDelivery/ActualDeliverySupplyChainEvent/OccurrenceDateTime/DateTimeString"
  terms = "<Description>30 Tage netto</Description>"
    + tagged("DueDateDateTime/DateTimeString", "20261231")
  agreed = "</ApplicableHeaderTradeAgreement>"
  [
    (
      "</ExchangedDocument>",
      ["Ab Werk", "Danke"].map(note => tagged("IncludedNote/Content", note)).join(""),
    ),
    ("<ApplicableHeaderTradeSettlement>", tagged(delivery, "20261130")),
    ("<InvoiceCurrencyCode>", tagged("SpecifiedTradePaymentTerms", terms)),
    ("<InvoiceCurrencyCode>", tagged(account, "AT01") + tagged(account, "AT02")),
    (agreed, tagged("BuyerOrderReferencedDocument/IssuerAssignedID", "B-1")),
    (agreed, tagged("AdditionalReferencedDocument/IssuerAssignedID", "Projekt 7")),
    (
      agreed,
      tagged(
        "AdditionalReferencedDocument",
        "<AttachmentBinaryObject filename='a.pdf'>QQ==</AttachmentBinaryObject>",
      ),
    ),
    (
      agreed,
      tagged(
        "AdditionalReferencedDocument",
        "<IssuerAssignedID>Zeugnis</IssuerAssignedID><URIID>urn:z</URIID>",
      ),
    ),
    (
      "</SellerTradeParty>",
      tagged("URIUniversalCommunication", "<URIID schemeID='EM'>post@seller.example</URIID>"),
    ),
    ("</SellerTradeParty>", tagged("PostalTradeAddress", address)),
    ("</SellerTradeParty>", tagged("SpecifiedTaxRegistration", "<ID schemeID='FC'>12/345</ID>")),
    ("</SellerTradeParty>", tagged("SpecifiedTaxRegistration", "<ID schemeID='VA'>ATU1</ID>")),
    ("</AssociatedDocumentLineDocument>", tagged("IncludedNote/Content", "Charge 88")),
  ]
}

// One piece at 1,000.00, at 19%. It adds up.
pub fn one_line_invoice() -> TestInvoice {
  TestInvoice {
    lines: [TestLine { number: "1", price: "1000.00", net: "1000.00" }],
    groups: [TestGroup { base: "1000.00", tax: "190.00" }],
    total_lines: "1000.00",
    net: "1000.00",
    tax: "190.00",
    gross: "1190.00",
    due: "1190.00",
  }
}
