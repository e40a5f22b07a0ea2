import test_tabs { css, open_tab }

with test_tabs

test "the invoice shows each amount as it's stated" {
  tab = open_tab("/")
  expect tab.texts(css(".paper h2")) == ["Invoice RE-26-4817"]
  expect tab.texts(css(".seller strong, .buyer strong"))
    == ["Voßkamp Schrauben KG", "Hallstein Maschinenbau GmbH"]
  expect tab.texts(css(".facts dd")) == ["14.12.2026", "13.01.2027", "B-20931"]
  expect tab.texts(css(".item small"))[1] == "450 pcs at 3,85 € per 100 · VAT 19%"
  expect tab.texts(css(".lines .amount .stated")).join(" ")
    == "441,60 22,08 419,52 1.732,50 173,25 1.559,25 170,88 93,00"
  expect tab.texts(css(".totals .amount .stated")).join(" ")
    == "2.242,65 46,04 2.288,69 2.195,69 417,18 93,00 6,51 423,69 2.712,38 2.712,38"
}

test "wrong amounts are corrected, and only the first is marked as a mistake" {
  tab = open_tab("/")
  expect tab.texts(css(".amount[data-standing=mistake] .correction")) == ["17,33"]
  expect tab.texts(css(".amount[data-standing=carried] .correction")).join(" ")
    == "1,73 15,60 699,00 745,04 652,04 123,89 130,40 875,44 875,44"
}
