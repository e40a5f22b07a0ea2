// The piece of the XML that's shown for one element.
import ../rules/figure { Source }

const lines_around = 3

pub data Excerpt { text: Text, first_line: Int }

// Programs often write a whole invoice on one line, so an element is shown alone unless it has a
// line to itself.
pub fn excerpt(xml: Str, source: Source) -> Excerpt {
  lines = xml.lines()
  element = xml[source.start..source.end]
  if lines[source.line - 1].trim() != element {
    return Excerpt { text: element, first_line: source.line }
  }

  first_line = max(source.line - lines_around, 1)
  last_line = min(source.line + lines_around, lines.size)
  Excerpt { text: lines[first_line - 1..last_line].join("\n"), first_line }
}
