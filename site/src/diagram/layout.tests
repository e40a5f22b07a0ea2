import ../samples { Sample }
import ../testing/own_invoices { long_invoice_xml }
import ../testing/own_printer { report_on }
import ../testing/own_supplier { Faults, Order }
import ../testing/own_xml { group_xml }
import ../testing/reports { report_of }
import ../testing/standard_invoices { crowded_invoice }
import ../testing/standard_printer { standard_report }
import ../testing/standard_supplier as standard
import ./graph { graph_of }

fn expect_tidy(layout: Layout) {
  for at, box in layout.boxes {
    expect box_width / 2 <= box.x <= layout.width - box_width / 2
    expect box.top() + box_height <= layout.height
    expect layout.boxes[..at].all(
      other => other.row != box.row or (other.x - box.x).abs() > box_width
    )
  }

  // Five lanes fit an office screen, and only a row with more boxes is a reason to go beyond that.
  fullest_row =
    layout.boxes.map(box => layout.boxes.count(other => other.row == box.row)).max() else 0
  expect layout.width <= max(fullest_row, 5) * lane_width

  for link in layout.links {
    (from, to) = (layout.boxes[link.from], layout.boxes[link.to])
    expect from.row < to.row and 0 <= link.passage <= layout.width
    passed = layout.boxes.filter(box => from.row < box.row < to.row)
    expect passed.all(box => (box.x - link.passage).abs() > box_width / 2)
  }
}

fn crowded_xml() -> Text {
  rebate = "<Discount><Reason>R</Reason><Percent>1</Percent><TaxRate>19</TaxRate><Amount>1</Amount></Discount>"
  groups = group_xml(7, 0, 0) + group_xml(5, 0, 0) + group_xml(0, 1, 0)
  long_invoice_xml(12, [3, 7]).replace("<Totals>", "{rebate.repeat(5)}{groups}<Totals>")
}

test "no boxes overlap, and no link runs upward or behind a box, whatever is selected" {
  for xml in Sample.all.map(sample => "{sample.xml}") + [crowded_xml()] {
    report = report_of(xml)
    for entry in report.audit.entries { expect_tidy(lay_out(graph_of(report, entry.figure.role))) }
  }
}

test "no link runs back up into the fold from a discount that a folded one rests on" {
  report = report_of(crowded_invoice(1, 0).xml(:ubl))
  for entry in report.audit.entries { expect_tidy(lay_out(graph_of(report, entry.figure.role))) }
}

test "a link's path goes from the foot of one box to the head of the other" {
  layout = lay_out(graph_of(report_of(Sample.per_hundred.xml), none))
  for link in layout.links {
    (from, to) = (layout.boxes[link.from], layout.boxes[link.to])
    expect layout.path(link).starts_with("M{from.x} {from.top() + box_height} ")
    expect layout.path(link).ends_with(" {to.x} {to.top()}")
  }
}

test "the model supplier's invoices are laid out tidily, whichever ways it takes" (
  order: Order,
  faults: Faults,
) {
  expect_tidy(lay_out(graph_of(report_on(faults.on(order)), none)))
}

test "so are those in UBL and CII" (order: standard.Order, faults: standard.Faults) {
  expect_tidy(lay_out(graph_of(standard_report(standard.bill(order, faults: faults)), none)))
}
