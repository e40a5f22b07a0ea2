// An invoice just as its supplier states it. Nothing here has been checked.
import time
import ./figure { Role, Source }
import ./formula { PriceBase, Pricing }
import ./money { Fine, Money, Number, Percent }

pub data Stated<T> { value: T, source: Source }
pub type Amount = Stated<Money>

// A value that's only shown. It goes into no figure, so one that can't be read stays as it came,
// and doesn't get its file refused.
pub type Noted<T> = understood(T) | verbatim(Text)

// All but the name may be empty.
pub data Party { name: Text, street: Text, city: Text, vat_id: Text, email: Text, iban: Text }

// A quantity at a price.
pub data Quote { quantity: Stated<Number>, unit: Text, price: Stated<Number>, per: PriceBase }

pub fn Quote.pricing(self) -> Pricing {
  Pricing { quantity: @quantity.value, price: @price.value, per: @per }
}

pub type AdjustmentKind = discount | charge

// How a discount or a charge is figured. footing.stet says whether that can be checked.
pub type Method =
  // UBL and CII may state a basis even for a flat sum.
  | flat(basis: Amount?)
  | quoted(Quote)
  // The page's own format takes a percentage of the line's amount, or of the lines at the tax rate.
  | percent_of_goods(Percent)
  | percent_of_basis(percent: Percent, basis: Amount)
  // In UBL and CII, there's no telling what a percentage without a basis is taken of.
  | bare_percent(Noted<Fine>)

pub fn Method.basis(self) -> read Amount? {
  match self {
    :flat(some(basis)) | :percent_of_basis(_, basis) => basis
    else => none
  }
}

// A discount or a charge on one line, whose tax rate it shares.
pub data LineAdjustment { kind: AdjustmentKind, reason: Text = "", method: Method, amount: Amount }

// What the price was before a discount or, rarely, a charge. A file may state either part alone.
// It's only shown, since the net price already allows for it.
pub data ListPrice { price: Stated<Number>?, per: PriceBase, change: PriceChange? }
pub data PriceChange { kind: AdjustmentKind, amount: Stated<Number> }

pub data Line {
  // The supplier's own, or else the line's place on the invoice.
  number: Text,
  description: Text,
  notes: List<Text> = [],
  quote: Quote,
  list_price: ListPrice? = none,
  rate: Percent,
  // The amount before a discount, which only the page's own format states.
  amount: Amount? = none,
  adjustments: List<LineAdjustment>,
  net: Amount,
} where amount is none or not adjustments.is_empty()

// A discount on the whole invoice, or a charge such as freight.
pub data Adjustment {
  kind: AdjustmentKind,
  reason: Text,  // This may be empty.
  method: Method,
  rate: Percent,
  amount: Amount,
}

pub data TaxGroup { base: Amount, tax: Amount, exemption_reason: Text = "" }

// The total VAT in a second currency, which is only shown.
pub data ForeignTax { currency: Text, amount: Amount }

// The page's own format always states the total VAT, and never a rounding or the two sums.
pub data Totals {
  lines: Amount,
  discounts: Amount? = none,
  charges: Amount? = none,
  net: Amount,
  tax: Amount?,
  foreign_tax: ForeignTax? = none,
  gross: Amount,
  prepaid: Amount?,
  rounding: Amount? = none,
  due: Amount,
}

// `unit` is the code of the period's unit, such as DAY.
pub data Skonto { percent: Noted<Fine>?, period: Noted<Fine>?, unit: Text }

// One set of terms, none of which goes into a figure. A due date that stands apart from the terms
// is a set of its own.
pub data PaymentTerms {
  texts: List<Text> = [],
  skontos: List<Skonto> = [],
  due_on: Noted<time.Date>?,
}

// The page's own simplified format, or either of the standard's two syntaxes, UBL and CII.
pub type Format = own | standard

pub data Invoice {
  format: Format,
  number: Text,
  issued_on: time.Date,
  delivered_on: time.Date? = none,
  order: Text,
  notes: List<Text>,
  payment_terms: List<PaymentTerms>,
  attachment_names: List<Text> = [],
  seller: Party,
  buyer: Party,
  // Who is paid in the seller's place, as with factoring. This is usually empty.
  payee_name: Text = "",
  lines: List<Line>,
  adjustments: List<Adjustment>,
  tax_groups: Map<Percent, TaxGroup>,
  totals: Totals,
}

// Returns none for a figure that's neither a discount nor a charge.
pub fn Invoice.method_of(self, role: Role) -> read Method? {
  match role {
    :line_adjustment(at, place) => @lines[at].adjustments[place].method
    :adjustment(at) => @adjustments[at].method
    else => none
  }
}
