// The tabs, as they're really laid out.
import test_tabs { BoundingBox, BrowserTab, css, open_blank_tab, open_tab, wait }
import ../testing/own_invoices { long_invoice_xml }
import ../testing/page_steps { is_within }
import ../testing/real_invoice { real_xml, restated }

with test_tabs

const more = css(".document-bar .hidden-files")

fn drop_all(tab: BrowserTab, files: [(Text, Text)]) {
  for (name, xml) in files { tab.add_file(name, "application/xml", xml.bytes) }
  tab.drop_files(css(".top-bar"), files.map(((name, _)) => name))
}

fn batch_name(number: Int) -> Text { "Rechnung-2027-{number.zero_pad(3)}.xml" }

// Of the ten, the eighth is wrong. So is the sample before them.
fn drop_batch(tab: BrowserTab) {
  (right, wrong) = (real_xml(:ubl), restated(real_xml(:ubl), "540.00>640.00"))
  drop_all(tab, List.filled_by(10, at => (batch_name(at + 1), if at == 7 { wrong } else { right })))
}

// How many of these parts of the tabs can be seen whole.
fn in_view(tab: BrowserTab, parts: Str) -> Int {
  target = css("[role=tablist] {parts}")
  if not tab.is_visible(target) { return 0 }
  row = tab.bounding_box(css("[role=tablist]"))
  tab.bounding_boxes(target).count(box => box.width > 0.0 and is_within(box, row))
}

fn expect_open(tab: BrowserTab, name: Str, mark: Str) {
  wait(100ms)
  label = css("[role=tab][aria-selected=true] .name")
  expect tab.texts(label) == [name] and not tab.overflows_horizontally(label)
  expect in_view(tab, "[aria-selected=true] .name") == 1
  expect in_view(tab, "[aria-selected=true] {mark}") == 1
  expect not tab.overflows_horizontally(css("html"))
}

const tick = ".mark[data-standing=right]"
const mistake = ".mark[data-standing=mistake]"

test "in a batch, the open file's tab is in view, and a hidden mistake is counted" {
  set_time_limit(120s)
  (width, height) = each((1366, 768), (390, 844))
  tab = open_tab("/")
  tab.resize(width, height)
  drop_batch(tab)
  expect_open(tab, batch_name(10), tick)
  hidden = 11 - in_view(tab, ".mark")
  expect tab.texts(more) == ["{hidden} more files, {2 - in_view(tab, mistake)} with a mistake"]

  tab.click(more)
  tab.click(css("[role=menu] .name", text: batch_name(8)))
  expect_open(tab, batch_name(8), mistake)
  expect tab.texts(css(".summary dd")) == ["640,00 €", "540,00 €"]

  tab.resize(390, 844)
  expect_open(tab, batch_name(8), mistake)
  tab.click("Close this invoice")
  expect_open(tab, batch_name(7), tick)
}

test "the keyboard reaches every file by the tabs, and by the menu" {
  set_time_limit(120s)
  tab = open_tab("/")
  tab.resize(each(1366, 390), 800)
  drop_batch(tab)
  tab.focus(css("[role=tab][aria-selected=true]"))
  for number in reverse 1..10 {
    tab.press("left")
    expect_open(tab, batch_name(number), if number == 8 { mistake } else { tick })
    expect tab.is_focused(css("[role=tab][aria-selected=true]"))
  }

  for key in ["tab", "enter", "end", "enter"] { tab.press(key) }
  expect_open(tab, batch_name(10), tick)
}

test "a finger reaches every file" {
  set_time_limit(120s)
  tab = open_blank_tab()
  tab.add_touch_screen()
  tab.resize(390, 844)
  tab.visit("/")
  drop_batch(tab)
  for number in 1..=10 {
    tab.tap(more)
    tab.tap(css("[role=menu] .name", text: batch_name(number)))
    expect_open(tab, batch_name(number), if number == 8 { mistake } else { tick })
  }
}

// The number before these words on the button, or zero if it doesn't have them.
fn counted(tab: BrowserTab, words: Str) -> Int {
  label = tab.texts(more).first() else return 0
  (before, some(_)) = label.cut_text(" {words}") else return 0
  (before.words().list().last() else "").to_int() else 0
}

const refused = "[role=tab] > svg"

test "whatever the window and the names, each file's mark is in view or is counted" {
  set_time_limit(3m)
  (stem, count) =
    each(("", 1), ("", 24), ("Rechnung 2027 ", 7), ("W".repeat(24), 5), ("m".repeat(240), 3))
  kinds: List<Text> = [long_invoice_xml(1, []), long_invoice_xml(1, [0]), "<Invoice>"]
  files = List.filled_by(count, at => ("{stem}{at}.xml", kinds[at % 3]))
  tab = open_tab("/")
  tab.click("Close this invoice")
  drop_all(tab, files)
  for (key, open) in [("end", count - 1), ("home", 0), ("right", 1 % count)] {
    tab.press_in(css("[role=tab][aria-selected=true]"), key)
    for width in [1920, 320, 1366, 600, 700, 1000] {
      tab.resize(width, 800)
      expect_open(tab, files[open].0, [tick, mistake, "> svg"][open % 3])
      (ticks, mistakes, refusals) =
        (in_view(tab, tick), in_view(tab, mistake), in_view(tab, refused))
      expect ticks + mistakes + refusals + counted(tab, "more") == count
      expect mistakes + counted(tab, "with a mistake") == (count + 1) / 3
      expect refusals + counted(tab, "refused") == count / 3
      expect not tab.is_visible(more) or not tab.overflows_horizontally(more)
    }
  }
}
