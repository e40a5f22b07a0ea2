// What the invoice, the summary, Booking and the letters say of a percentage that can't be checked.
import test_tabs { BrowserTab, css, open_tab }
import ../reading/syntax { Syntax }
import ../rules/money { Euros }
import ../testing/page_steps { drop, edit_copy, findings, inspect, letters, open_sample, open_xml }
import ../testing/real_invoice { elements_of, real_xml, restated }
import ../testing/standard_invoices { one_line_invoice, simple_invoice }
import ../testing/standard_judge { as_seen, judge_unchecked }
import ../testing/standard_printer { print_standard, standard_report }
import ../testing/standard_supplier { Basis, Extra, Item, Order, bill, ways }
import ../testing/standard_xml { Category, TestAdjustment, TestGroup, TestInvoice, TestLine }
import ../words/names { figure_name }
import ../words/notation { page_notation }

with test_tabs

// 2,500 pieces at 18.60 per 100 are charged per piece, and the totals follow from the line's net.
fn per_piece(adjustments: List<TestAdjustment>, net: Euros, tax: Euros) -> TestInvoice {
  TestInvoice {
    lines: [
      TestLine {
        number: "1",
        quantity: "2500",
        price: "18.60",
        per: "100",
        adjustments,
        net: "{net}",
      },
    ],
    groups: [TestGroup { base: "{net}", tax: "{tax}" }],
    total_lines: "{net}",
    net: "{net}",
    tax: "{tax}",
    gross: "{net + tax}",
    due: "{net + tax}",
  }
}

// The summary's warnings, which Booking has to repeat.
fn warnings(tab: BrowserTab) -> List<Text> {
  tab.click("Booking")
  said = tab.texts(css(".summary .unchecked"))
  expect tab.texts(css(".booking .unchecked")) == said
  said
}

const rests_on_it = "The recomputed amounts rest on it."

// Whatever its discounts, this is what the summary says first of `per_piece`.
const per_piece_mistake: List<Text> = [
  "One mistake, carried into 7 more figures",
  "Line 1 net: The price is quoted per 100, but seems to have been charged per unit. It adds 54.781,65 € to the amount due.",
]

test "a percentage without a basis is shown, and its sum is said to be kept as stated" {
  syntax = each(Syntax.all)
  rabatt = TestAdjustment { reason: "Rabatt", percent: "10", amount: "4650.00" }
  tab = open_xml(per_piece([rabatt], 41_850, 7951.50).xml(syntax))
  expect tab.texts(css(".adjustments > div"))
    == ["Amount 465,00", "Rabatt 10%, with no basis − 4.650,00"]
  expect warnings(tab) == [
    "Line 1 Rabatt is unchecked. Its sum of 4.650,00 € is kept as stated, since its 10% has no basis.",
    rests_on_it,
  ]
  expect findings(tab) == per_piece_mistake + warnings(tab) + ["49.801,50 €", "−4.980,15 €"]
  (german, english) = letters(tab)
  expect german.contains(
    "– Position 1, Rabatt (Part): Den Betrag von 4.650,00 € haben wir wie ausgewiesen übernommen, da zu 10% kein Grundbetrag angegeben ist. Bitte berechnen Sie diesen Posten neu."
  )
  expect english.contains(
    "– Line 1 Rabatt (Part): Its sum of 4,650.00 € is kept as stated, since its 10% has no basis. Please work this out again."
  )

  flat = TestAdjustment { ..rabatt, percent: "" }
  drop(tab, "b.xml", per_piece([flat], 41_850, 7951.50).xml(syntax))
  expect findings(tab) == per_piece_mistake + ["49.801,50 €", "−4.980,15 €"]
  expect warnings(tab).is_empty()
  (flat_german, flat_english) = letters(tab)
  expect not flat_german.contains("Rabatt") and not flat_english.contains("Rabatt")
}

test "a percentage's basis that follows from nothing is said to be kept as stated" {
  adjustments: List<TestAdjustment> = [
    TestAdjustment { is_charge: true, reason: "Zuschlag", amount: "12.00" },
    TestAdjustment { reason: "Rabatt", percent: "10", basis: "46512.00", amount: "4651.20" },
  ]
  tab = open_xml(per_piece(adjustments, 41_860.80, 7953.55).xml(each(Syntax.all)))
  expect findings(tab) == per_piece_mistake + warnings(tab) + ["49.814,35 €", "−4.967,30 €"]
  expect warnings(tab) == [
    "Line 1 Rabatt is unchecked. Its basis of 46.512,00 € is kept as stated, since it follows from nothing else on the invoice.",
    rests_on_it,
  ]
  (german, english) = letters(tab)
  expect german.contains(
    "– Position 1, Rabatt (Part): Den Grundbetrag von 46.512,00 € haben wir wie ausgewiesen übernommen, da er sich nicht aus der übrigen Rechnung ergibt. Bitte berechnen Sie diesen Posten neu."
  )
  expect english.contains(
    "– Line 1 Rabatt (Part): Its basis of 46,512.00 € is kept as stated, since it follows from nothing else on the invoice. Please work this out again."
  )
  expect not [german, english].any(letter => letter.contains("Zuschlag"))
}

test "an invoice that adds up is warned of too, if a discount on the whole of it has no basis" {
  xml = real_xml(each(Syntax.all))
  basis = (elements_of(xml).first_where(it => it.text == "527.13") else panic("it has that")).source
  tab = open_xml(xml[..basis.start] + xml[basis.end..])
  expect tab.texts(css(".summary :is(h2, dd)")) == ["This invoice adds up", "540,00 €", "540,00 €"]
  expect tab.texts(css(".totals small"))[0] == "3%, with no basis · VAT 19%"
  expect warnings(tab) == [
    "Treuerabatt is unchecked. Its sum of 15,81 € is kept as stated, since its 3% has no basis.",
    rests_on_it,
  ]

  drop(tab, "b.xml", xml)
  expect warnings(tab).is_empty()
}

// The line and the whole invoice each have these discounts and charges.
fn order_with(extras: List<Extra>) -> Order {
  Order {
    items: [Item { quantity: 7, price: 1860, per: :one, rate: :standard, extras }],
    extras,
    has_one_rate: true,
    states_discounts: true,
    states_charges: true,
    states_tax: true,
    prepaid: none,
    rounding: none,
    way: ways[0],
  }
}

test "with each kind of basis, the summary and Booking name just what's unchecked" {
  set_time_limit(3m)
  (syntax, tab) = (each(Syntax.all), open_tab("/"))
  flat = Extra { is_charge: true, tenths: none, basis: none, flat: 1200, rate: :standard }
  bases: List<Basis?> = [none, :whole, :running, :own(4000)]
  for basis in bases {
    for is_charge in [false, true] {
      extras: List<Extra> = [
        flat,
        Extra { ..flat, basis },
        Extra { ..flat, is_charge, tenths: 25, basis },
      ]
      sent = bill(order_with(extras))
      (unchecked, invoice) = (judge_unchecked(as_seen(sent)), standard_report(sent).invoice)
      drop(tab, "a.xml", print_standard(sent, syntax))
      said = warnings(tab)
      expect said.size == if unchecked.is_empty() { 0 } else { unchecked.size + 1 }
      for at, (role, lacks_basis, cents) in unchecked {
        kept =
          "{if lacks_basis { "sum" } else { "basis" }} of {page_notation.euros(Euros.units(cents))}"
        expect said[at].starts_with(
          "{figure_name(role, invoice, :page)} is unchecked. Its {kept} is kept as stated"
        )
      }
    }
  }
}

test "a long list ends in a count of the rest, and each basis is marked on the invoice" {
  var invoice = TestInvoice { ..simple_invoice(), due: "1" }
  for basis in 0..=12 {
    invoice.adjustments.push(TestAdjustment {
      reason: "R{basis}",
      percent: "0",
      basis: if basis == 0 { "125" } else { "{basis}" },
      amount: "0",
      category: Category {},
    })
  }

  tab = open_xml(invoice.xml(each(Syntax.all)))
  expect tab.texts(css(".totals small [data-standing=given] .stated"))
    == List.filled_by(12, at => "{at + 1},00")
  expect tab.texts(css(".summary :is(.which, .basis)")) == ["R1", "R2", "R3"]
  expect warnings(tab)[3..]
    == ["The recomputed amounts rest on these, and on 9 more that can't be checked."]
  (german, english) = letters(tab)
  expect [german, english].all(letter => letter.contains("– R10: ") and not letter.contains("R11"))
  expect german.contains("Dasselbe gilt für 2 weitere Posten")
    and english.contains("The same goes for 2 more")
}

test "whatever stands as a percentage without a basis is shown, and gets no file refused" {
  syntax = each(Syntax.all)
  tab = open_tab("/")
  for (percent, shown) in [
    ("2.5000000", "2,5%"), ("125", "125%"), ("-10", "−10%"), ("3.33333333", "3.33333333%"),
    ("10%", "10%"),
  ] {
    var invoice = simple_invoice()
    invoice.adjustments[0].percent = percent
    drop(tab, "a.xml", invoice.xml(syntax))
    expect tab.texts(css(".totals small")) == ["{shown}, with no basis · VAT 19%"]
    expect tab.texts(css(".summary :is(h2, .which, .recomputed dd)"))
      == ["This invoice adds up", "Charge", "166,60 €"]
  }

  inspect(tab, "Charge")
  expect tab.texts(css(".working td span")) == ["Taken as stated", "15,00"]
}

test "a percentage in the page's own format needs no basis" {
  expect warnings(open_sample(:clean)).is_empty()
}

test "a copy's warning is in view, however many mistakes it has" {
  rabatt = TestAdjustment { percent: "10", amount: "4650.00" }
  tab = open_xml(
    TestInvoice { ..per_piece([rabatt], 41_850, 1), due: "2" }.xml(:cii),
    window: (1366, 768),
  )
  edit_copy(tab)
  (summary, warning) = (tab.bounding_box(css(".summary")), tab.bounding_box(css(".summary .which")))
  expect tab.count(css(".summary li")) == 3
    and warning.y + warning.height <= summary.y + summary.height
}

test "a basis that follows from nothing is taken as stated, and its discount is still checked" {
  changes = "527.13>422.13 15.81>12.66 559.82>562.97 106.37>106.96 628.82>631.97 111.20>111.79 740.02>743.76 540.00>543.74"
  xml = restated(real_xml(each(Syntax.all)), changes)
  tab = open_xml(xml)
  unchecked = "Treuerabatt is unchecked. Its basis of 422,13 € is kept as stated, since it follows from nothing else on the invoice."
  rests = "The recomputed amounts rest on it."
  expect findings(tab) == ["This invoice adds up", unchecked, rests, "543,74 €", "543,74 €"]

  slip = "12.66>13.66 562.97>561.97 106.96>106.77 631.97>630.97 111.79>111.60 743.76>742.57 543.74>542.55"
  drop(tab, "b.xml", restated(xml, slip))
  expect tab.texts(css(".summary :is(.where, .effect, .unchecked, dd)")) == [
    "Treuerabatt",
    "It takes 1,19 € off the amount due.",
    unchecked,
    rests,
    "542,55 €",
    "543,74 €",
  ]
}

test "of two discounts with one name, the bare percentage is unchecked and the flat sum isn't" {
  var invoice = one_line_invoice()
  invoice.lines[0].net = "965.00"
  invoice.lines[0].adjustments = [
    TestAdjustment { reason: "Rabatt", percent: "2.5", amount: "25.00" },
    TestAdjustment { reason: "Rabatt", basis: "400.00", amount: "10.00" },
  ]
  (invoice.total_lines, invoice.net, invoice.tax) = ("965.00", "965.00", "183.35")
  invoice.groups = [TestGroup { base: "965.00", tax: "183.35" }]
  tab = open_xml(TestInvoice { ..invoice, gross: "1148.35", due: "1248.35" }.xml(each(Syntax.all)))
  expect tab.texts(css(".adjustments > div")) == [
    "Amount 1.000,00",
    "Rabatt (1) 2,5%, with no basis − 25,00",
    "Rabatt (2) Flat sum, on a basis of 400,00 − 10,00",
  ]
  inspect(tab, "Line 1 Rabatt (1)")
  expect tab.texts(css(".working td span")) == ["Taken as stated", "25,00"]
  inspect(tab, "Line 1 Rabatt (2)")
  expect tab.texts(css(".working td span")) == ["Stated as a flat sum", "10,00"]

  expect warnings(tab) == [
    "Line 1 Rabatt (1) is unchecked. Its sum of 25,00 € is kept as stated, since its 2,5% has no basis.",
    rests_on_it,
  ]
  expect tab.texts(css(".summary .flat-basis")) == [
    "Line 1 basis of Rabatt (2): 400,00 € is taken as stated, since it follows from nothing else on the invoice.",
  ]
  (german, english) = letters(tab)
  expect german.contains("– Position 1, Rabatt (1) (Part): Den Betrag von 25,00 € ")
  expect english.contains("– Line 1 Rabatt (1) (Part): ")
    and english.contains("its 2.5% has no basis")
  expect not [german, english, tab.texts(css(".booking"))[0]].any(it => it.contains("Rabatt (2)"))
}

test "flat sums' bases are named and counted apart from what's unchecked" {
  var invoice = TestInvoice {
    ..one_line_invoice(),
    groups: [TestGroup { base: "985.00", tax: "187.15" }],
    net: "985.00",
    tax: "187.15",
    gross: "1172.15",
    due: "1272.15",
  }

  discount = TestAdjustment { amount: "1.00", category: Category {} }
  for number in 1..=11 {
    invoice.adjustments.push(TestAdjustment {
      ..discount,
      reason: "P{number}",
      percent: "10",
      basis: "10.00",
    })
  }

  for number in 1..=4 {
    invoice.adjustments.push(TestAdjustment { ..discount, reason: "F{number}", basis: "40.00" })
  }

  tab = open_xml(invoice.xml(each(Syntax.all)))
  expect tab.texts(css(".summary :is(.which, .basis)"))
    == ["P1", "P2", "P3", "Basis of F1", "Basis of F2", "Basis of F3"]
  expect warnings(tab)[3..]
    == ["The recomputed amounts rest on these, and on 8 more that can't be checked."]
  expect tab.has_text(css(".summary"), "In all, 15 bases are taken as stated.")

  (german, english) = letters(tab)
  for letter in [german, english] {
    for number in 1..=11 { expect letter.contains("– P{number}: ") == (number <= 10) }
    for number in 1..=4 { expect not letter.contains("F{number}") }
  }

  expect german.contains("– Dasselbe gilt für 1 weiteren Posten ")
  expect english.contains("– The same goes for 1 more ")
}
