// The piece of the XML that's shown for one element.
import ../rules/figure { Source }

const lines_around = 3
const longest_readable_line = 200

pub data Excerpt { text: Text, first_line: Int }

// Programs often write a whole invoice on one line. The excerpt is then the element alone.
pub fn excerpt(xml: Str, source: Source) -> Excerpt {
  lines = xml.lines()
  if lines[source.line - 1].size > longest_readable_line {
    return Excerpt { text: xml[source.start..source.end], first_line: source.line }
  }

  first_line = max(source.line - lines_around, 1)
  last_line = min(source.line + lines_around, lines.size)
  Excerpt { text: lines[first_line - 1..last_line].join("\n"), first_line }
}
