// What the diagram shows: a node for each figure, and a link wherever one goes into another. On a
// long invoice, most lines and adjustments are folded into one node each.
import ../rules/audit { Entry }
import ../rules/figure { Role }
import ../rules/report { Report }

pub table Section | most_lanes: Size {
  lines           | 4
  adjustments     | 3
}

// A line or an adjustment, with all its figures.
pub data Item { section: Section, at: Size }

pub type Subject = figure(Role) | folded(Section)

// `figures` are the positions of the figures that the node stands for.
pub data Node { subject: Subject, figures: List<Size> = [] }

// What goes along a link, from the least to the most serious. An `unused` link comes from a right
// figure that's skipped. It isn't drawn, and only keeps the two in their usual order.
pub type Flow = unused | sound | stopped | carrying

pub data Graph { nodes: List<Node>, links: Map<(Size, Size), Flow> }

pub fn graph_of(report: Report, selected: Role?) -> Graph {
  shown = shown_items(report, :lines, selected) + shown_items(report, :adjustments, selected)
  var nodes = List<Node>(), node_of = List<Size>()
  for at, entry in report.audit.entries {
    subject = subject_of(entry.figure.role, shown)
    node = nodes.find_where(known => known.subject == subject) else nodes.size
    if node == nodes.size { nodes.push(Node { subject }) }
    nodes[node].figures.push(at)
    node_of.push(node)
  }

  Graph { nodes, links: links_between(report.audit.entries, node_of) }
}

// Goes round the mistakes in a fold, or round its items if it has no mistake.
pub fn Node.next_to_unfold(self, report: Report, selected: Role?) -> Role {
  var choices = @figures.filter(at => report.entry_at(at).verdict == :mistake)
  if choices.is_empty() { choices = @figures }

  current = selected.map(role => report.position(role) else 0) else 0
  report.entry_at(choices.first_where(at => at > current) else choices[0]).figure.role
}

pub fn item_of(role: Role) -> Item? {
  if role.line() is some(at) { return Item { section: :lines, at } }
  if role is :basis(at) | :adjustment(at) { Item { section: :adjustments, at } } else { none }
}

fn subject_of(role: Role, shown: [Item]) -> Subject {
  if item_of(role) is some(item) and not shown.has(item) {
    :folded(item.section)
  } else {
    :figure(role)
  }
}

// The selected item gets a lane first, and then those that have a mistake.
fn shown_items(report: Report, section: Section, selected: Role?) -> List<Item> {
  var ranks = Map<Item, Int>()
  for entry in report.audit.entries {
    item = item_of(entry.figure.role) else continue
    if item.section != section { continue }
    rank = if entry.figure.role == selected { 0 } else if entry.verdict == :mistake { 1 } else { 2 }
    ranks[item] = min(rank, ranks.get(item) else rank)
  }

  var items = ranks.map((item, rank) => (item, rank)).sorted_by(((_, rank)) => rank)
  if items.size > section.most_lanes { items.truncate(section.most_lanes - 1) }
  items.map(((item, _)) => item)
}

fn links_between(entries: [Entry], node_of: [Size]) -> Map<(Size, Size), Flow> {
  var links = Map<(Size, Size), Flow>()
  for at, entry in entries {
    for (input, flow) in flows_into(entry, entries) {
      (from, to) = (node_of[input], node_of[at])

      // A link within a fold isn't drawn. Nor is one back up into it, from a discount that a later,
      // folded one rests on.
      if from >= to { continue }
      edit worst = links.get_or_insert((from, to), flow)
      if Int(flow) > Int(worst) { worst = flow }
    }
  }

  links
}

// Each figure that leads to this one, by its position, with what comes from it.
fn flows_into(entry: Entry, entries: [Entry]) -> List<(Size, Flow)> {
  inputs = entry.figure.formula.operands.map(
    operand => (
      operand.figure,
      flow(
        entries[operand.figure].is_wrong(),
        operand == entry.shortcut?.skipped,
        entry.is_wrong(),
      ),
    )
  )
  shortcut = entry.shortcut else return inputs
  inputs + shortcut.stand_in.operands.map(
    operand => (operand.figure, flow(entries[operand.figure].is_wrong(), false, entry.is_wrong()))
  )
}

table flow(is_input_wrong: Bool, is_skipped: Bool, is_result_wrong: Bool) -> Flow {
  false | true  | _    => :unused
  false | false | _    => :sound
  true  | false | true => :carrying
  true  | _     | _    => :stopped
}
