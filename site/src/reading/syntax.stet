// Where the two syntaxes of EN 16931 keep what the page uses. XRechnung comes in both, and ZUGFeRD
// in CII. One reader goes by this table, so an invoice is the same in either.
import ./element { Element }

pub type Syntax = ubl | cii

const trade = "SupplyChainTradeTransaction"
const agreement = "{trade}/ApplicableHeaderTradeAgreement"
const settlement = "{trade}/ApplicableHeaderTradeSettlement"
const summation = "{settlement}/SpecifiedTradeSettlementHeaderMonetarySummation"
const delivery = "{trade}/ApplicableHeaderTradeDelivery/ActualDeliverySupplyChainEvent"
const payment = "{settlement}/SpecifiedTradeSettlementPaymentMeans"
const line_settlement = "SpecifiedLineTradeSettlement"
const gross_price = "SpecifiedLineTradeAgreement/GrossPriceProductTradePrice"
const net_price = "SpecifiedLineTradeAgreement/NetPriceProductTradePrice"

// The path of what a syntax doesn't have. No element can be called this.
const nowhere = "<nowhere>"

// A path starts at the element that the comment above it names.
pub table Field   | ubl: Str                                   | cii: Str {
  // The invoice. Only in UBL can a due date stand apart from the payment terms.
  number          | "ID"                                       | "ExchangedDocument/ID"
  type_code       | "InvoiceTypeCode"                          | "ExchangedDocument/TypeCode"
  issued_on       | "IssueDate"                                | "ExchangedDocument/IssueDateTime/DateTimeString"
  due_on          | "DueDate"                                  | "{settlement}/SpecifiedTradePaymentTerms/DueDateDateTime/DateTimeString"
  lone_due_on     | "DueDate"                                  | nowhere
  delivered_on    | "Delivery/ActualDeliveryDate"              | "{delivery}/OccurrenceDateTime/DateTimeString"
  order           | "OrderReference/ID"                        | "{agreement}/BuyerOrderReferencedDocument/IssuerAssignedID"
  note            | "Note"                                     | "ExchangedDocument/IncludedNote/Content"
  payment_terms   | "PaymentTerms"                             | "{settlement}/SpecifiedTradePaymentTerms"
  iban            | "PaymentMeans/PayeeFinancialAccount/ID"    | "{payment}/PayeePartyCreditorFinancialAccount/IBANID"
  document        | "AdditionalDocumentReference"              | "{agreement}/AdditionalReferencedDocument"
  currency        | "DocumentCurrencyCode"                     | "{settlement}/InvoiceCurrencyCode"
  tax_currency    | "TaxCurrencyCode"                          | "{settlement}/TaxCurrencyCode"
  seller          | "AccountingSupplierParty/Party"            | "{agreement}/SellerTradeParty"
  buyer           | "AccountingCustomerParty/Party"            | "{agreement}/BuyerTradeParty"
  payee           | "PayeeParty"                               | "{settlement}/PayeeTradeParty"
  line            | "InvoiceLine"                              | "{trade}/IncludedSupplyChainTradeLineItem"
  adjustment      | "AllowanceCharge"                          | "{settlement}/SpecifiedTradeAllowanceCharge"
  tax_group       | "TaxTotal/TaxSubtotal"                     | "{settlement}/ApplicableTradeTax"
  total_tax       | "TaxTotal/TaxAmount"                       | "{summation}/TaxTotalAmount"
  totals          | "LegalMonetaryTotal"                       | summation

  // A party.
  legal_name      | "PartyLegalEntity/RegistrationName"        | "Name"
  trading_name    | "PartyName/Name"                           | "SpecifiedLegalOrganization/TradingBusinessName"
  street          | "PostalAddress/StreetName"                 | "PostalTradeAddress/LineOne"
  street_2        | "PostalAddress/AdditionalStreetName"       | "PostalTradeAddress/LineTwo"
  street_3        | "PostalAddress/AddressLine/Line"           | "PostalTradeAddress/LineThree"
  postcode        | "PostalAddress/PostalZone"                 | "PostalTradeAddress/PostcodeCode"
  city            | "PostalAddress/CityName"                   | "PostalTradeAddress/CityName"
  country         | "PostalAddress/Country/IdentificationCode" | "PostalTradeAddress/CountryID"
  email           | "Contact/ElectronicMail"                   | "DefinedTradeContact/EmailURIUniversalCommunication/URIID"
  endpoint        | "EndpointID"                               | "URIUniversalCommunication/URIID"
  registration    | "PartyTaxScheme"                           | "SpecifiedTaxRegistration"

  // A payee.
  payee_name      | "PartyName/Name"                           | "Name"

  // A party's tax registration.
  tax_id          | "CompanyID"                                | "ID"
  tax_scheme      | "TaxScheme/ID"                             | "ID"

  // A set of payment terms. In UBL, it's its own Skonto.
  terms_text      | "Note"                                     | "Description"
  terms_due_on    | "PaymentDueDate"                           | "DueDateDateTime/DateTimeString"
  skonto          | ""                                         | "ApplicableTradePaymentDiscountTerms"

  // A Skonto. Only in CII does a period offer one without a percentage.
  skonto_percent  | "SettlementDiscountPercent"                | "CalculationPercent"
  skonto_period   | "SettlementPeriod/DurationMeasure"         | "BasisPeriodMeasure"
  lone_period     | nowhere                                    | "BasisPeriodMeasure"

  // A document that the invoice refers to.
  document_id     | "ID"                                       | "IssuerAssignedID"
  embedded        | "Attachment/EmbeddedDocumentBinaryObject"  | "AttachmentBinaryObject"
  link            | "Attachment/ExternalReference/URI"         | "URIID"

  // A line.
  line_heading    | nowhere                                    | "AssociatedDocumentLineDocument"
  line_number     | "ID"                                       | "AssociatedDocumentLineDocument/LineID"
  item_name       | "Item/Name"                                | "SpecifiedTradeProduct/Name"
  line_note       | "Note"                                     | "AssociatedDocumentLineDocument/IncludedNote/Content"
  quantity        | "InvoicedQuantity"                         | "SpecifiedLineTradeDelivery/BilledQuantity"
  price           | "Price/PriceAmount"                        | "{net_price}/ChargeAmount"
  price_base      | "Price/BaseQuantity"                       | "{net_price}/BasisQuantity"
  list_price      | "Price/AllowanceCharge/BaseAmount"         | "{gross_price}/ChargeAmount"
  list_base       | "Price/BaseQuantity"                       | "{gross_price}/BasisQuantity"
  price_change    | "Price/AllowanceCharge"                    | "{gross_price}/AppliedTradeAllowanceCharge"
  line_category   | "Item/ClassifiedTaxCategory"               | "{line_settlement}/ApplicableTradeTax"
  line_adjustment | "AllowanceCharge"                          | "{line_settlement}/SpecifiedTradeAllowanceCharge"
  line_net        | "LineExtensionAmount"                      | "{line_settlement}/SpecifiedTradeSettlementLineMonetarySummation/LineTotalAmount"

  // A discount or a charge.
  is_charge       | "ChargeIndicator"                          | "ChargeIndicator/Indicator"
  reason          | "AllowanceChargeReason"                    | "Reason"
  percent         | "MultiplierFactorNumeric"                  | "CalculationPercent"
  basis           | "BaseAmount"                               | "BasisAmount"
  amount          | "Amount"                                   | "ActualAmount"
  category        | "TaxCategory"                              | "CategoryTradeTax"

  // A tax group. In CII, it's its own category.
  base            | "TaxableAmount"                            | "BasisAmount"
  tax             | "TaxAmount"                                | "CalculatedAmount"
  group_category  | "TaxCategory"                              | ""

  // A tax category.
  category_code   | "ID"                                       | "CategoryCode"
  rate            | "Percent"                                  | "RateApplicablePercent"
  exemption       | "TaxExemptionReason"                       | "ExemptionReason"
  exemption_code  | "TaxExemptionReasonCode"                   | "ExemptionReasonCode"

  // The totals.
  total_lines     | "LineExtensionAmount"                      | "LineTotalAmount"
  discounts       | "AllowanceTotalAmount"                     | "AllowanceTotalAmount"
  charges         | "ChargeTotalAmount"                        | "ChargeTotalAmount"
  total_net       | "TaxExclusiveAmount"                       | "TaxBasisTotalAmount"
  total_gross     | "TaxInclusiveAmount"                       | "GrandTotalAmount"
  prepaid         | "PrepaidAmount"                            | "TotalPrepaidAmount"
  rounding        | "PayableRoundingAmount"                    | "RoundingAmount"
  due             | "PayableAmount"                            | "DuePayableAmount"
}

// Returns none for the page's own format, whose outermost element is called Invoice as UBL's is.
pub fn syntax_of(root: Element) -> Syntax? {
  if root.name == "CrossIndustryInvoice" { return :cii }
  is_ubl = root.attributes.any((_, value) => value.starts_with("urn:oasis:names:specification:ubl"))
  if is_ubl and root.name is "Invoice" | "CreditNote" { :ubl } else { none }
}

pub fn Syntax.path(self, field: Field) -> Str {
  if self == :ubl { field.ubl } else { field.cii }
}
