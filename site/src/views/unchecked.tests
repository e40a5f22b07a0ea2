// What the invoice, the summary, Booking and the letters say of a percentage that can't be checked.
import test_tabs { BrowserTab, css, open_tab }
import ../reading/syntax { Syntax }
import ../reading/test_cases { elements_of, real_xml }
import ../reading/test_standard_xml { TestAdjustment, TestGroup, TestInvoice, TestLine }
import ../rules/money { Euros }
import ../rules/test_standard_judge { as_seen, judge_unchecked }
import ../rules/test_standard_printer { standard_report, standard_xml }
import ../rules/test_standard_supplier { Faults, Order, bill }
import ../test_steps { drop }
import ../words/names { english_name }
import ../words/notation

with test_tabs

// 2,500 pieces at 18.60 per 100 are charged per piece, and the totals follow from the line's net.
fn per_piece(adjustments: List<TestAdjustment>, net: Euros, tax: Euros) -> TestInvoice {
  TestInvoice {
    lines: [
      TestLine {
        number: "1",
        quantity: "2500",
        price: "18.60",
        per: "100",
        adjustments,
        net: "{net}",
      },
    ],
    groups: [TestGroup { base: "{net}", tax: "{tax}" }],
    total_lines: "{net}",
    net: "{net}",
    tax: "{tax}",
    gross: "{net + tax}",
    due: "{net + tax}",
  }
}

fn findings(tab: BrowserTab) -> List<Text> { tab.texts(css(".summary :is(.where, dd)")) }

// The summary's warnings, which Booking has to repeat.
fn warnings(tab: BrowserTab) -> List<Text> {
  tab.click("Booking")
  said = tab.texts(css(".summary .unchecked"))
  expect tab.texts(css(".booking .unchecked")) == said
  said
}

// In German, and then in English.
fn letters(tab: BrowserTab) -> List<Text> {
  tab.click("Write to the supplier")
  both = ["Deutsch", "English"].map(language => {
    tab.click(language)
    tab.texts(css(".wording p"))[0]
  })

  tab.click("Done")
  both
}

const rests_on_it = "The recomputed amounts rest on it."

test "a percentage without a basis is shown, and its sum is said to be kept as stated" {
  syntax = each(Syntax.all)
  rabatt = TestAdjustment { reason: "Rabatt", percent: "10", amount: "4650.00" }
  tab = open_tab("/")
  drop(tab, "a.xml", per_piece([rabatt], 41_850, 7951.50).xml(syntax))
  expect findings(tab) == ["Line 1 net", "49.801,50 €", "−4.980,15 €"]
  expect tab.texts(css(".steps > div")) == ["Amount 465,00", "Rabatt 10%, with no basis − 4.650,00"]
  expect warnings(tab) == [
    "Line 1 Rabatt is unchecked. Its sum of 4.650,00 € is kept as stated, since its 10% has no basis.",
    rests_on_it,
  ]
  written = letters(tab)
  expect written[0].contains(
    "– Position 1, Rabatt (Part): Den Betrag von 4.650,00 € haben wir wie ausgewiesen übernommen, da zu 10% kein Grundbetrag angegeben ist. Bitte berechnen Sie diesen Posten neu."
  )
  expect written[1].contains(
    "– Line 1 Rabatt (Part): Its sum of 4,650.00 € is kept as stated, since its 10% has no basis. Please work this out again."
  )

  flat = TestAdjustment { ..rabatt, percent: "" }
  drop(tab, "b.xml", per_piece([flat], 41_850, 7951.50).xml(syntax))
  expect findings(tab) == ["Line 1 net", "49.801,50 €", "−4.980,15 €"]
  expect warnings(tab).is_empty() and not letters(tab).any(letter => letter.contains("Rabatt"))
}

test "a percentage's basis that follows from nothing is said to be kept as stated" {
  adjustments: List<TestAdjustment> = [
    TestAdjustment { is_charge: true, reason: "Zuschlag", amount: "12.00" },
    TestAdjustment { reason: "Rabatt", percent: "10", basis: "46512.00", amount: "4651.20" },
  ]
  tab = open_tab("/")
  drop(tab, "a.xml", per_piece(adjustments, 41_860.80, 7953.55).xml(each(Syntax.all)))
  expect findings(tab) == ["Line 1 net", "49.814,35 €", "−4.967,30 €"]
  expect warnings(tab) == [
    "Line 1 Rabatt is unchecked. Its basis of 46.512,00 € is kept as stated, since it follows from nothing else on the invoice.",
    rests_on_it,
  ]
  written = letters(tab)
  expect written[0].contains(
    "– Position 1, Rabatt (Part): Den Grundbetrag von 46.512,00 € haben wir wie ausgewiesen übernommen, da er sich nicht aus der übrigen Rechnung ergibt. Bitte berechnen Sie diesen Posten neu."
  )
  expect written[1].contains(
    "– Line 1 Rabatt (Part): Its basis of 46,512.00 € is kept as stated, since it follows from nothing else on the invoice. Please work this out again."
  )
  expect not written.any(letter => letter.contains("Zuschlag"))
}

test "an invoice that adds up is warned of too, if a discount on the whole of it has no basis" {
  xml = real_xml(each(Syntax.all))
  basis = (elements_of(xml).first_where(it => it.text == "527.13") else panic("it has that")).source
  tab = open_tab("/")
  drop(tab, "a.xml", xml[..basis.start] + xml[basis.end..])
  expect tab.texts(css(".summary :is(h2, dd)")) == ["This invoice adds up", "540,00 €", "540,00 €"]
  expect tab.texts(css(".totals small"))[0] == "3%, with no basis · VAT 19%"
  expect warnings(tab) == [
    "Treuerabatt is unchecked. Its sum of 15,81 € is kept as stated, since its 3% has no basis.",
    rests_on_it,
  ]

  drop(tab, "b.xml", xml)
  expect warnings(tab).is_empty()
}

test "the summary and Booking name each unchecked discount and charge and no other, or count it" (
  order: Order,
  faults: Faults,
  syntax: Syntax,
) {
  set_time_limit(5m)
  sent = bill(order, faults: faults)
  (unchecked, invoice) = (judge_unchecked(as_seen(sent)), standard_report(sent).invoice)
  tab = open_tab("/")
  drop(tab, "a.xml", standard_xml(sent, syntax))
  said = warnings(tab)
  if unchecked.is_empty() {
    expect said.is_empty()
    return
  }

  named = min(unchecked.size, 3)
  expect said.size == named + 1
  for at, (role, lacks_basis, cents) in unchecked[..named] {
    kept = "{if lacks_basis { "sum" } else { "basis" }} of {notation.euros(Euros.units(cents))}"
    expect said[at].starts_with(
      "{english_name(role, invoice)} is unchecked. Its {kept} is kept as stated"
    )
  }

  expect said[named].contains(" {unchecked.size - named} more ") == (unchecked.size > named)
}
