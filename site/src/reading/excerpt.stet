// The piece of the XML that's shown for one element.
import ../rules/figure { Source }

const lines_around = 3

// UBL and CII have long paths and long lines. More than this before the element would push it out
// of the inspector's sight.
const most_bytes_around = 180

pub data Excerpt { text: Text, first_line: Int }

// Programs often write a whole invoice on one line, so an element is shown alone unless it has a
// line to itself.
pub fn excerpt(xml: Str, source: Source) -> Excerpt {
  lines = xml.lines()
  element = xml[source.start..source.end]
  if lines[source.line - 1].trim() != element {
    return Excerpt { text: element, first_line: source.line }
  }

  before = count_fitting(lines[..source.line - 1].reversed(), most_bytes_around - source.path.size)
  after = count_fitting(lines[source.line..], most_bytes_around)
  first_line = source.line - before
  Excerpt { text: lines[first_line - 1..source.line + after].join("\n"), first_line }
}

fn count_fitting(lines: [Str], room: Int) -> Int {
  var count = min(lines_around, lines.size)
  while count > 0 and lines[..count].sum(line => line.size) > room { count -= 1 }
  count
}
