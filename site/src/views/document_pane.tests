import test_tabs { BrowserTab, css, open_tab }
import ../samples { Sample }
import ../testing/page_steps { edit_copy, editor, inspect, open_xml }

with test_tabs

fn paste_over(tab: BrowserTab, xml: Str) {
  tab.press_in(editor, "control+a")
  tab.paste(editor, xml)
}

test "a copy is checked as it's edited, and the original stays as it came" {
  tab = open_xml(Sample.misprint.xml)
  edit_copy(tab)
  paste_over(tab, Sample.misprint.xml.replace("678.00", "687.00"))
  expect tab.is_visible("This invoice adds up")

  tab.click(css(".name", text: "a.xml"))
  expect tab.is_visible("One mistake, carried no further")
  tab.click(css(".name", text: "Edited copy: a.xml"))
  expect tab.value(editor).contains("687.00")
}

test "half-typed XML keeps the editor and its focus" {
  tab = open_tab("/")
  edit_copy(tab)
  tab.type(editor, "<Invoice><Num")
  expect tab.is_visible("This file couldn't be checked") and tab.is_focused(editor)
  expect tab.count(css(".box")) == 0 and tab.is_disabled("Invoice")
  tab.type(editor, "")
  paste_over(tab, Sample.clean.xml)
  expect tab.is_visible("This invoice adds up") and tab.is_focused(editor)
}

test "editing away the selected figure closes its details" {
  tab = open_tab("/")
  edit_copy(tab)
  tab.click(css(".box .name", text: "Amount due"))
  paste_over(tab, Sample.tax_by_line.xml)
  expect tab.texts(css(".comparison")) == ["Stated 311,80 €, should be 311,78 €"]
  tab.click(css(".box .name", text: "Line 4 net"))
  paste_over(tab, Sample.clean.xml)
  expect tab.count(css("#inspector")) == 0
}

test "the XML opens at the selected figure, and a sample can be downloaded" {
  tab = open_tab("/")
  inspect(tab, "Amount due")
  tab.click("XML")
  expect tab.has_text(css(".pane [class*=marked]"), "<Due>2712.38</Due>")
  tab.click("Download")
  expect tab.downloads().size == 1
}

test "the buttons above the XML fit a phone" {
  tab = open_tab("/")
  tab.resize(360, 800)
  tab.click("XML")
  expect not tab.overflows_horizontally(css("html"))
  tab.click("Edit a copy")
  expect not tab.overflows_horizontally(css("html"))
}

test "a copy of a Windows-1252 invoice is downloaded as UTF-8, and says so" {
  (before, after) = Sample.clean.xml.replace("UTF-8", "windows-1252").cut_text("ß")
  tab = open_xml(concat([before, [0xdf], (after else "").replace("ß", "ss")]))
  edit_copy(tab)
  tab.click("Download")
  saved = tab.downloads()[0].text()
  expect saved.lines()[0] == `<?xml version="1.0" encoding="UTF-8"?>`
  expect saved.contains("Spulenstraße")
}
