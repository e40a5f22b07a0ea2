import ../samples { Sample }
import ../testing/own_invoices { gross_from_bases_xml, long_invoice_xml, net_from_lines_xml }
import ../testing/own_printer { report_on }
import ../testing/own_supplier { Faults, Order }
import ../testing/reports { report_of }

fn links_with(graph: Graph, wanted: Flow) -> List<(Subject, Subject)> {
  var found = List<(Subject, Subject)>()
  for (from, to), flow in graph.links {
    if flow == wanted {
      found.push((graph.nodes[from].subject, graph.nodes[to].subject))
    }
  }

  found
}

fn lines_shown(graph: Graph) -> List<Size> {
  graph.nodes.filter_map(node => if node.subject is :figure(:line_net(at)) {
    some(at)
  } else {
    none
  })
}

test "a wrong tax is carried along one path to the amount due" {
  expect links_with(graph_of(report_of(Sample.tax_by_line.xml), none), :carrying) == [
    (:figure(:tax(19)), :figure(:total(:tax))),
    (:figure(:total(:tax)), :figure(:total(:gross))),
    (:figure(:total(:gross)), :figure(:total(:due))),
  ]
}

test "a misprint stops at the next total" {
  graph = graph_of(report_of(Sample.misprint.xml), none)
  expect links_with(graph, :carrying).is_empty()
  expect links_with(graph, :stopped) == [(:figure(:line_net(0)), :figure(:total(:lines)))]
}

fn flows_to(xml: Str, role: Role) -> List<(Subject, Flow)> {
  graph = graph_of(report_of(xml), none)
  graph.links
    .filter(((_, to), _) => graph.nodes[to].subject == :figure(role))
    .map(((from, _), flow) => (graph.nodes[from].subject, flow))
}

test "a total that skips a subtotal is linked to the figures that it really follows from" {
  expect flows_to(net_from_lines_xml(), :total(:net)) == [
    (:figure(:total(:lines)), :unused),
    (:figure(:line_net(0)), :carrying),
    (:figure(:line_net(1)), :sound),
  ]
  expect flows_to(gross_from_bases_xml(), :total(:gross)) == [
    (:figure(:total(:net)), :unused),
    (:figure(:total(:tax)), :carrying),
    (:figure(:tax_base(19)), :carrying),
  ]
}

test "a misprint stops at a total that passes over it, while the mistake before it goes on" {
  mistyped = net_from_lines_xml().replace("<Lines>200", "<Lines>999")
  expect flows_to(mistyped, :total(:net)) == [
    (:figure(:total(:lines)), :stopped),
    (:figure(:line_net(0)), :carrying),
    (:figure(:line_net(1)), :sound),
  ]
}

test "a long invoice shows its selected and its wrong lines, and folds the rest" {
  report = report_of(long_invoice_xml(30, [12, 20]))
  expect lines_shown(graph_of(report, none)) == [0, 12, 20]
  expect lines_shown(graph_of(report, :line_net(25))) == [12, 20, 25]
}

test "a mistake that's folded away still colors its link" {
  graph = graph_of(report_of(long_invoice_xml(30, [1, 2, 3, 12])), none)
  expect links_with(graph, :carrying).has((:folded(:lines), :figure(:total(:lines))))
}

test "every figure is in one node, and a link that carries a mistake ends at each that carries one" (
  order: Order,
  faults: Faults,
) {
  report = report_on(faults.on(order))
  graph = graph_of(report, none)
  carriers = links_with(graph, :carrying).map(((_, to)) => to)
  for at, entry in report.audit.entries {
    holders = graph.nodes.filter(node => node.figures.has(at))
    expect holders.size == 1

    // A mistake may carry an earlier one as well, or may not.
    if holders[0].subject is :figure(role) and entry.verdict != :mistake {
      expect role == entry.figure.role
      expect carriers.has(:figure(role)) == (entry.verdict == :carried)
    }
  }
}
