// Made-up invoices, each of which shows one way of going wrong.

const per_hundred: Str = embed "samples/per_hundred.xml"
const two_mistakes: Str = embed "samples/two_mistakes.xml"
const tax_by_line: Str = embed "samples/tax_by_line.xml"
const misprint: Str = embed "samples/misprint.xml"
const clean: Str = embed "samples/clean.xml"
const xrechnung: Str = embed "samples/xrechnung.xml"
const zugferd: Str = embed "samples/zugferd.xml"

pub table Sample | title: Str                               | xml: Str {
  per_hundred    | "A price per hundred, charged per piece" | per_hundred
  two_mistakes   | "Two separate mistakes"                  | two_mistakes
  tax_by_line    | "VAT rounded line by line"               | tax_by_line
  misprint       | "A misprint that goes no further"        | misprint
  clean          | "An invoice that adds up"                | clean
  xrechnung      | "XRechnung (UBL) with a wrong basis"     | xrechnung
  zugferd        | "ZUGFeRD (CII) with a charge left out"   | zugferd
}
