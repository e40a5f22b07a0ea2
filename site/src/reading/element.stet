// XML as a tree in which each element remembers where it came from.
import scan
import xml
import ../rules/figure { Source }

// Why a file can't be read, in words for the clerk.
pub data Problem { message: Text, line: Int? = none }

pub data Element {
  name: Text,
  namespace: Text,
  attributes: Map<Text, Text>,
  source: Source,
  text: Text = "",
  children: List<Element> = [],
}

pub fn parse(text: Str) -> Element {
  if text.is_blank() { fail Problem { message: "The file is empty." } }

  build_tree(text) catch xml.ParseError(error) {
    fail Problem {
      message: "This isn't well-formed XML: {describe(error.kind)}.",
      line: error.line,
    }
  }
}

table describe(kind: xml.ErrorKind) -> Str {
  :truncated                             => "it stops before its last tag is closed"
  :mismatched_tag                        => "a closing tag doesn't match the one that was opened"
  :bad_reference                         => "an & has to be written as &amp;"
  :outside_root                          => "it has text outside any element"
  :bad_attribute or :duplicate_attribute => "an attribute is repeated, or lacks its quotes"
  else                                   => "a tag or a character isn't allowed here"
}

fn build_tree(text: Str) -> Element {
  lines = scan.LineIndex(text)
  var reader = xml.new_reader(text, xml.Limits { max_depth: 32 })
  var open = List<Element>(), root: Element? = none
  while reader.next() is some(event) {
    match event {
      :open => open.push(begin(reader, open.last()?.source.path else "", lines))
      :text => if edit open.last() is some(current) { current.text.add(reader.text()) }
      :close => {
        var closed = open.pop() else panic("only an open element is closed")
        closed.source.end = text.size - reader.rest.size
        if edit open.last() is some(parent) { parent.children.push(closed) } else { root = closed }
      }
    }
  }

  root else fail Problem { message: "The file has no XML elements." }
}

fn begin(reader: xml.Reader, parent_path: Str, lines: scan.LineIndex) -> Element {
  var attributes = Map<Text, Text>()
  for attribute in reader.attributes() { attributes[attribute.qualified_name] = attribute.value }

  (name, start) = (reader.local_name, reader.tag_offset())
  source = Source { path: "{parent_path}/{name}", line: lines.line_at(start), start, end: start }
  Element { name, namespace: reader.uri, attributes, source }
}

// A problem whose sentence begins with this element's tag.
pub fn Element.problem(self, rest: Str) -> Problem {
  Problem { message: "<{@name}> {rest}", line: @source.line }
}

// Anything unknown is refused. If a misspelled discount were skipped, the page would accuse the
// supplier of a mistake that they didn't make.
pub fn Element.allow(self, children: [Str], attributes: [Str] = []) {
  if @children.first_where(child => not children.has(child.name)) is some(stranger) {
    fail stranger.problem("doesn't belong in <{@name}>.")
  }

  for name, _ in @attributes {
    if not attributes.has(name) { fail @problem("can't have the attribute “{name}”.") }
  }

  if not children.is_empty() and not @text.is_blank() {
    fail @problem("has text between its elements.")
  }
}

// The text of an element that holds nothing else.
pub fn Element.value(self, attributes: [Str] = []) -> Text {
  @allow([], attributes: attributes)
  @text.words().list().join(" ")
}

pub fn Element.optional(self, name: Str) -> read Element? {
  at = try @children.find_where(child => child.name == name)
  if @children[at + 1..].first_where(child => child.name == name) is some(second) {
    fail second.problem("appears twice in <{@name}>.")
  }

  @children[at]
}

pub fn Element.required(self, name: Str) -> read Element {
  @optional(name) else fail @problem("has no <{name}>.")
}
