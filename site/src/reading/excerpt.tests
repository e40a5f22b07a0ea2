import ../testing/own_printer { Style, print }
import ../testing/own_supplier { Order, bill }

test "the line that's marked in an excerpt is the amount's element, and nothing else" (
  order: Order,
  style: Style,
) {
  printout = print(bill(order, []), style: style)
  for _, source in printout.amounts {
    shown = excerpt(printout.xml, source)
    marked = shown.text.lines()[source.line - shown.first_line]
    expect marked.trim() == printout.xml[source.start..source.end]
  }
}
