import test_tabs { BrowserTab, css, open_tab, wait }
import ../reading/syntax { Syntax }
import ../samples { Sample }
import ../testing/own_invoices { long_invoice_xml }
import ../testing/page_steps { editor, inspect, open_xml }
import ../testing/real_invoice { elements_of, real_xml }

with test_tabs

// The usual invoice in UBL, with copies of line 10 as its lines.
fn copies_of_first_line(count: Size) -> Text {
  xml = real_xml(:ubl)
  lines = elements_of(xml).filter(it => it.name == "InvoiceLine").map(line => line.source)
  first = xml[lines[0].start..lines[0].end]
  copies = List.filled_by(count, at => first.replace("ID>10<", "ID>{at + 1}<"))
  xml[..lines[0].start] + copies.join("\n") + xml[lines[2].end..]
}

fn page_offset(tab: BrowserTab) -> F64 { -tab.bounding_box(css(".top-bar")).y }

// The numbers of the lines that are in both the window and the table's box.
fn lines_in_view(tab: BrowserTab, height: Int) -> List<Int> {
  table = tab.bounding_box(css(".lines"))
  (top, foot) = (max(table.y, 0.0), min(table.y + table.height, F64(height)))
  numbers = tab.texts(css(".position"))
  var found = List<Int>()
  for at, box in tab.bounding_boxes(css(".description")) {
    if box.y >= top and box.y + box.height <= foot {
      found.push(numbers[at].to_int() else panic("lines are numbered"))
    }
  }

  found
}

// Scrolls the page down by `start`, and then turns the wheel over the lines until the last shows.
fn expect_wheel_reaches(last: Int, tab: BrowserTab, height: Int, start: F64, turn: F64) {
  tab.scroll_by(css(".top-bar"), 0.0, start)
  wait(100ms)
  var offset = page_offset(tab), reached = lines_in_view(tab, height).max() else 0
  expect offset == start
  for _ in 0..600 {
    if reached == last { break }
    tab.scroll_by(css(".lines"), 0.0, turn)
    wait(100ms)
    expect page_offset(tab) >= offset
    offset = page_offset(tab)
    for number in lines_in_view(tab, height) {
      expect number <= reached + 1
      reached = max(reached, number)
    }
  }

  expect reached == last
}

test "the wheel goes through 120 lines to the last, and the page never moves back up" {
  set_time_limit(5m)
  (width, height, start) = each((1366, 768, 600.0), (390, 800, 1000.0))
  tab = open_xml(
    each(copies_of_first_line(120), long_invoice_xml(120, [])),
    window: (width, height),
  )
  expect_wheel_reaches(120, tab, height, start, 100.0)
}

// Each of these scrolls in a box of its own. Booking scrolls with the page, and has its own test.
table LongList | buttons: List<Text>    | selector: Str {
  lines        | []                     | ".lines"
  listing      | ["XML"]                | "#listing"
  editor       | ["XML", "Edit a copy"] | ".pane textarea"
  working      | []                     | ".working"
}

test "the page stays where it is while any long list scrolls, down or up" {
  set_time_limit(3m)
  (list, (width, height)) = (each(LongList.all), each((1366, 768), (390, 800)))
  tab = open_xml(copies_of_first_line(200), window: (width, height))
  for button in list.buttons { tab.click(button) }
  if list == :working { inspect(tab, "Sum of lines") }

  // The list's top goes past the window's, if the page is long enough.
  tab.scroll_by(css(".top-bar"), 0.0, tab.bounding_box(css(list.selector)).y + 100.0)
  wait(100ms)
  offset = page_offset(tab)
  for turn in List.filled(12, 350.0) + List.filled(10, -350.0) {
    tab.scroll_by(css(list.selector), 0.0, turn)
    wait(100ms)
    expect page_offset(tab) == offset
  }
}

test "a discount stands beside its line in the page's own format, and below it in UBL and CII" {
  (xml, headings, below) = each(
    ("{Sample.clean.xml}", "Item Amount Discount Net €", 0),
    (long_invoice_xml(1, []), "Item Net €", 0),
    (real_xml(each(Syntax.all)), "Item Net €", 1),
  )
  tab = open_xml(xml)
  expect tab.texts(css(".lines th")).join(" ") == headings
    and tab.count(css(".adjustments")) == below
}
