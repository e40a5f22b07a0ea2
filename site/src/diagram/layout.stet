// Places the graph from top to bottom, so that every link runs downward and none goes behind a box.
// Heights are in pixels. Widths are in hundredths of a lane, since lanes stretch with the window.
import ./graph { Flow, Graph, Node, Subject, item_of }

pub const lane_width = 100
pub const box_width = 84
pub const box_height = 44
const row_gap = 32
const row_height = box_height + row_gap
const least_lanes = 4

// An office screen fits this many. Beyond that, items in different rows share a lane.
const roomy_lanes = 5

// `x` is the middle of the box.
pub data Placed { node: Node, row: Int, x: Int }

// A link runs down at `passage` through any rows between its ends.
pub data Link { from: Size, to: Size, flow: Flow, passage: Int }

pub data Layout { boxes: List<Placed>, links: List<Link>, width: Int, height: Int }

pub fn Placed.top(self) -> Int { @row * row_height }

pub fn lay_out(graph: Graph) -> Layout {
  rows = assign_rows(graph)
  lanes = assign_lanes(graph.nodes)
  row_count = (rows.max() else 0) + 1
  fullest_row = rows.map(row => rows.count(other => other == row)).max() else 0
  wanted_lanes = (lanes.values().max() else 0) + 1
  width = max(wanted_lanes.clamp(least_lanes, roomy_lanes), fullest_row) * lane_width

  var boxes = List.filled_by(rows.size, at => Placed { node: graph.nodes[at], row: rows[at], x: 0 })
  for row in 0..row_count {
    members = List.filled_by(rows.size, at => Size(at)).filter(at => rows[at] == row)
    for at in members {
      inputs = inputs_of(graph, at).map(input => boxes[input].x)
      boxes[at].x = wanted_x(graph.nodes[at].subject, lanes.get(at), inputs, width)
    }

    spread(edit boxes, members.sorted_by(at => boxes[at].x), width)
  }

  links = graph.links.filter((_, flow) => flow != :unused).map(((from, to), flow) => Link {
    from,
    to,
    flow,
    passage: find_passage(boxes, boxes[from], boxes[to]),
  })

  Layout { boxes, links, width, height: row_count * row_height - row_gap }
}

fn inputs_of(graph: Graph, node: Size) -> List<Size> {
  graph.links.keys().filter(((_, to)) => to == node).map(((from, _)) => from)
}

// Each node goes below its inputs, and then the rows that are left empty are closed up.
fn assign_rows(graph: Graph) -> List<Int> {
  // The figures before a line's net stand in a column, and all the nets below the longest of those.
  in_columns = graph.nodes.filter_map(node => match node.subject {
    :figure(:line_amount(line) | :line_basis(line, _) | :line_adjustment(line, _)) => some(line)
    else => none
  })

  below_columns = in_columns.map(line => in_columns.count(other => other == line)).max() else 0
  var rows = List<Int>(), below_items = 0
  for at, node in graph.nodes {
    below_inputs = inputs_of(graph, at).map(input => rows[input] + 1).max() else 0
    rows.push(match node.subject {
      :figure(:line_amount(_)) => 0
      :figure(:line_basis(_, _) | :line_adjustment(_, _)) => rows[at - 1] + 1
      :figure(:total(:prepaid | :rounding)) => rows[at - 1]  // That's beside the gross total.
      :figure(:tax_base(_) | :total(:discounts | :charges)) => max(below_inputs, below_items)
      else => max(below_inputs, below_columns)
    })

    if lane_order(node.subject) is not none { below_items = max(below_items, rows[at] + 1) }
  }

  used = Set.of(rows)
  rows.map(row => used.count(other => other < row))
}

// Each line, adjustment and fold would like a lane of its own. The totals have none.
fn assign_lanes(nodes: [Node]) -> Map<Size, Int> {
  var owners = Map<Size, (Int, Int)>()
  for at, node in nodes {
    if lane_order(node.subject) is some(order) { owners[at] = order }
  }

  orders = Set.of(owners.values())
  var lanes = Map<Size, Int>()
  for at, order in owners { lanes[at] = orders.count(other => other < order) }
  lanes
}

fn lane_order(subject: Subject) -> (Int, Int)? {
  match subject {
    :figure(role) => item_of(role).map(item => (Int(item.section), Int(item.at)))
    :folded(section) => (Int(section), Int.max_value())
  }
}

// A total would like to be centered under its inputs. The net total keeps to their left, so that
// its links stay clear of the taxes.
fn wanted_x(subject: Subject, lane: Int?, inputs: [Int], width: Int) -> Int {
  if lane is some(own) { return own * lane_width + lane_width / 2 }
  leftmost = inputs.min() else return width * 3 / 4
  if subject == :figure(:total(:net)) { leftmost } else { inputs.sum() / inputs.size }
}

// Moves a row's boxes apart until they're a lane from each other, and then back within the edge.
fn spread(edit boxes: List<Placed>, left_to_right: [Size], width: Int) {
  // The first box gives way to the left, or the totals would drift further right with each row.
  if left_to_right is [first, second, ..] {
    boxes[first].x = min(boxes[first].x, boxes[second].x - lane_width)
  }

  var least = lane_width / 2
  for at in left_to_right {
    boxes[at].x = max(boxes[at].x, least)
    least = boxes[at].x + lane_width
  }

  var most = width - lane_width / 2
  for at in reverse left_to_right {
    boxes[at].x = min(boxes[at].x, most)
    most = boxes[at].x - lane_width
  }
}

// Goes straight down from one end if it can, and otherwise past the nearest side of a box.
fn find_passage(boxes: [Placed], from: Placed, to: Placed) -> Int {
  obstacles = boxes.filter(box => from.row < box.row < to.row).map(box => box.x)
  var choices: List<Int> = [from.x, to.x]
  for x in obstacles { choices.extend([x - lane_width / 2, x + lane_width / 2]) }

  clear = choices.filter(choice => obstacles.all(x => (x - choice).abs() >= lane_width / 2))
  clear.min_by(x => (x - from.x).abs() + (x - to.x).abs())
    else panic("the leftmost choice is always clear")
}

// The link as an SVG path.
pub fn Layout.path(self, link: Link) -> Text {
  (from, to) = (@boxes[link.from], @boxes[link.to])
  start = from.top() + box_height
  if to.row == from.row + 1 { return "M{from.x} {start} {bend(from.x, to.x, start)}" }

  last_gap = to.top() - row_gap
  "M{from.x} {start} {bend(from.x, link.passage, start)} V{last_gap} {bend(link.passage, to.x, last_gap)}"
}

// A curve across the gap between two rows.
fn bend(from_x: Int, to_x: Int, top: Int) -> Text {
  bottom = top + row_gap
  "C{from_x} {bottom - 4} {to_x} {top + 4} {to_x} {bottom}"
}
