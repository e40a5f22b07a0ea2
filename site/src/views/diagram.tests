import test_tabs { BoundingBox, BrowserTab, css, open_tab }
import ../reading/syntax { Syntax }
import ../testing/own_invoices { long_invoice_xml, net_from_lines_xml, wide_invoice_xml }
import ../testing/own_xml { freight_xml }
import ../testing/page_steps { carriers, inspect, is_within, open_sample, open_xml }
import ../testing/real_invoice { charged_per_piece }
import ../testing/standard_invoices { crowded_invoice }

with test_tabs

test "the diagram separates the first wrong figure from those that carry it" {
  tab = open_tab("/")
  expect tab.texts(css(".box[data-standing=mistake] :is(.name, .value)"))
    == ["Line 2 amount", "1.732,50"]
  expect carriers(tab).join(", ")
    == "Line 2 discount, Line 2 net, Sum of lines, Base for 19%, VAT at 19%, Net total, Total VAT, Gross total, Amount due"
  expect tab.texts(css(".box[data-standing=right] .value")).join(" ")
    == "441,60 22,08 419,52 170,88 93,00 46,04 93,00 6,51"
  expect tab.count(css("path.carrying")) == 11 and tab.count(css("path.sound")) == 13
}

test "a box and its amount on the invoice are selected together" {
  tab = open_sample(:two_mistakes)
  tab.click(css(".box .name", text: "Net total"))
  expect tab.texts(css(".paper [aria-current=true]")) == ["3.979,51"]
  expect tab.count(css("path.selected")) == 2
}

test "no link is drawn from a right subtotal to the total that skips it" {
  tab = open_xml(net_from_lines_xml())
  tab.click(css(".box .name", text: "Net total"))
  expect tab.count(css("path.selected")) == 2 and tab.count(css("path.selected.carrying")) == 1
}

test "a discount comes out of its fold even if a folded one rests on it" {
  tab = open_xml(crowded_invoice(1, 0).xml(:ubl))
  inspect(tab, "Discount (50)")
  expect tab.texts(css(".box[aria-current=true] .name")) == ["Discount (50)"]
}

test "a fold counts the mistakes in it, and brings them out one after another" {
  tab = open_xml(long_invoice_xml(30, [1, 2, 3, 12, 20]))
  expect tab.texts(css(".folded :is(.name, .value)")) == ["27 more lines", "2 mistakes"]
  for name in ["Line 13 net", "Line 21 net", "Line 4 net"] {
    tab.click(css(".folded"))
    expect tab.texts(css(".box[aria-current=true] .name")) == [name]
  }
}

test "forty lines with freight and a rebate fit an office screen" {
  tab = open_xml(wide_invoice_xml(), window: (1366, 768))
  expect tab.texts(css(".summary dd")) == ["14.936,74 €", "652,28 €"]
  expect not tab.overflows_horizontally(css("html, .scroller, .box .name, .box .value"))
  frame = tab.bounding_box(css(".scroller"))
  expect tab.bounding_boxes(css(".box, .canvas > svg > path")).all(it => is_within(it, frame))
}

test "the diagram says that there's more just when it doesn't fit" {
  set_time_limit(120s)
  extras = freight_xml(1).repeat(each(0, 2))
  tab = open_xml(wide_invoice_xml().replace("<Totals>", "{extras}<Totals>"), window: (390, 768))
  var seen = Set<Bool>()
  for width in [390, 600, 640, 900, 1240, 1366, 1920] {
    tab.resize(width, 768)
    is_cut = tab.overflows_horizontally(css(".scroller"))
    says_so = tab.bounding_box(css(".more")).height > 10.0
    expect (width, says_so) == (width, is_cut)
    seen.add(is_cut)
  }

  expect seen.size == 2
}

fn window(width: Int, height: Int) -> BoundingBox {
  BoundingBox { x: 0.0, y: 0.0, width: F64(width), height: F64(height) }
}

test "the diagram is still beside a long invoice's amount due" {
  tab = open_xml(wide_invoice_xml(), window: (1366, 768))
  tab.scroll_by(css(".summary"), 0.0, 5000.0)
  due = tab.bounding_box(css(".totals .due"))
  expect is_within(due, window(1366, 768))
  for box in tab.bounding_boxes(css(".box")) {
    expect is_within(box, window(1366, 768)) and box.x > due.x + due.width
  }
}

test "beside the totals, both ends of the diagram can be reached, however little room there is" {
  set_time_limit(120s)
  height = each(500, 768, 1080)
  tab = open_xml(wide_invoice_xml(), window: (1366, height))
  is_inspecting = each(false, true)
  if is_inspecting { inspect(tab, "Amount due") }
  tab.scroll_by(css(".totals .due"), 0.0, 5000.0)

  free = if is_inspecting { tab.bounding_box(css("#inspector")).y } else { F64(height) }
  room = BoundingBox { ..window(1366, height), height: free }
  for name in ["Line 1 net", "Amount due", "Line 1 net"] {
    box = css(".box", showing: name)
    tab.focus(box)
    expect is_within(tab.bounding_box(box), room)
    expect is_within(tab.bounding_box(box), tab.bounding_box(css(".scroller")))
    expect is_within(tab.bounding_box(css(".totals .due")), room)
  }
}

test "a box that's clicked stays in view when the inspector takes some of the diagram's room" {
  tab = open_xml(wide_invoice_xml(), window: (1366, 768))
  tab.scroll_by(css(".summary"), 0.0, 5000.0)
  due = css(".box", showing: "Amount due")
  tab.click(due)
  expect is_within(tab.bounding_box(due), tab.bounding_box(css(".scroller")))
  expect not tab.bounding_box(due).overlaps(tab.bounding_box(css("#inspector")))
}

// The selected box and the amount on the invoice both show, above the working.
fn expect_both_in_view(tab: BrowserTab, name: Str) {
  room = BoundingBox { ..window(1366, 0), height: tab.bounding_box(css("#inspector")).y }
  box = tab.bounding_box(css(".box[aria-current=true]"))
  expect (name, is_within(box, room)) == (name, true)
  expect (name, is_within(box, tab.bounding_box(css(".scroller")))) == (name, true)
  expect (name, is_within(tab.bounding_box(css(".paper [aria-label^='{name}:']")), room))
    == (name, true)
}

test "clicking an amount on the invoice brings its box into view, even out of a fold" {
  set_time_limit(120s)
  tab = open_xml(wide_invoice_xml(), window: (1366, each(500, 768)))
  for name in ["Line 1 net", "Amount due", "Line 7 net", "VAT at 7%", "Freight", "Line 2 net"] {
    inspect(tab, name)
    expect_both_in_view(tab, name)
  }
}

test "on an office screen, all of a real invoice's line can be read, clicked and found in the diagram" {
  set_time_limit(120s)
  tab = open_xml(charged_per_piece(each(Syntax.all)), window: (1366, 768))
  for name in [
    "Amount due",
    "Line 10 amount (first basis)",
    "Line 10 Mengenrabatt",
    "Line 10 basis of Aktionsrabatt",
    "Line 10 Aktionsrabatt",
    "Line 10 Legierungszuschlag",
    "Basis of Treuerabatt",
  ] {
    inspect(tab, name)
    expect tab.texts(css("#inspector h2")) == [name]
    expect_both_in_view(tab, name)
    expect not tab.overflows_horizontally(
      css("html, .lines, .lines td, .adjustments, .totals, .scroller, .box .value, .working td")
    )
  }

  tab.click(css(".adjustments .factor", text: "46.500,00"))
  expect tab.texts(css("#inspector h2")) == ["Line 10 amount (first basis)"]
}

test "the page doesn't jump to a diagram that's below the invoice" {
  tab = open_xml(long_invoice_xml(6, []), window: (900, 1600))
  before = tab.bounding_box(css(".paper"))
  inspect(tab, "Line 1 net")
  expect tab.bounding_box(css(".paper")) == before
}

test "a diagram that's below the invoice, or on paper, has its whole height" {
  is_printing = each(false, true)
  tab = open_xml(wide_invoice_xml(), window: (if is_printing { 1366 } else { 900 }, 400))
  tab.set_printing(is_printing)
  expect is_within(tab.bounding_box(css(".canvas")), tab.bounding_box(css(".scroller")))
}

test "a line's own number isn't cut short in its box's name" {
  tab = open_xml(charged_per_piece(:ubl).replace(">20<", ">4500012345-00020<"), window: (390, 800))
  expect tab.bounding_box(css(".box .name", text: "Line 4500012345-00020 net")).width > 140.0
}

test "a rate isn't cut short in its box's name" {
  tab = open_xml(long_invoice_xml(1, []).replace("19.000000", "18.888888"), window: (390, 800))
  expect tab.texts(css(".box .name")).has("Base for 18,888888%")
  expect not tab.overflows_horizontally(css(".box .name"))
}
