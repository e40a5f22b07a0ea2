// Parses as much of XML as an invoice needs. A DOCTYPE is refused, so no entity can expand or reach
// outside the file.
import scan { LineIndex, Scanner }
import ../rules/figure { Source }
import ./element { Element, Problem }

// The page's own format nests three deep, and UBL and CII about eight.
const deepest_nesting = 32

const space = ascii_set(" \t\r\n")
const name_enders = ascii_set(" \t\r\n<>/=\"'&!?")

type Parser { input: Scanner, lines: LineIndex }

pub fn parse(text: Str) -> Element {
  if text.is_blank() { fail Problem { message: "The file is empty." } }

  var parser = Parser { input: scan.new(text), lines: LineIndex(text) }
  parser.skip_outside_root()
  if parser.input.eat("<!DOCTYPE") { fail parser.problem("an invoice can't have a DOCTYPE") }
  if parser.input.peek_byte() != '<' { fail parser.problem("it doesn't begin with a tag") }

  root = parser.element("", 1)
  parser.skip_outside_root()
  if not parser.input.is_at_end() { fail parser.problem("it goes on after its last closing tag") }
  root
}

fn Parser.problem(self, reason: Str) -> Problem {
  Problem { message: "This can't be read as XML: {reason}.", line: @lines.line_at(@input.offset()) }
}

fn Parser.element(edit self, parent_path: Str, depth: Int) -> Element fails Problem {
  if depth > deepest_nesting { fail @problem("its elements are nested too deeply") }

  start = @input.offset()
  @skip("<")
  tag = @name()
  (first_part, after_prefix) = tag.cut(':')
  name = after_prefix else first_part
  source = Source { path: "{parent_path}/{name}", line: @lines.line_at(start), start, end: start }
  var element = Element { name, attributes: @attributes(), source }
  if not @input.eat("/>") {
    @skip(">")
    @contents(edit element, depth)
    if @name() != tag {
      fail @problem("<{tag}> from line {element.source.line} should be closed here")
    }

    @skip(">")
  }

  element.source.end = @input.offset()
  element
}

// Reads up to the name in the element's closing tag.
fn Parser.contents(edit self, edit parent: Element, depth: Int) fails Problem {
  while not @input.eat("</") {
    if @input.is_at_end() { fail @problem("it stops before <{parent.name}> is closed") }
    if @skip_remark() { continue }

    if @input.eat("<![CDATA[") {
      parent.text += @through("]]>")
    } else if @input.peek_byte() == '<' {
      child = @element(parent.source.path, depth + 1)
      parent.children.push(child)
    } else {
      raw: Text = @input.eat_until('<')
      parent.text += @unescaped(raw)
    }
  }
}

fn Parser.attributes(edit self) -> Map<Text, Text> {
  var attributes = Map<Text, Text>()
  while @input.peek_byte() is some(next) and next is not '>' | '/' {
    name = @name()
    if attributes.has(name) { fail @problem("the attribute “{name}” is repeated") }
    @skip("=")
    @input.skip_while(space)
    quote = if @input.eat("'") {
      "'"
    } else if @input.eat("\"") {
      "\""
    } else {
      fail @problem("the attribute “{name}” needs quotes")
    }

    raw = @through(quote)
    attributes[name] = @unescaped(raw)
    @input.skip_while(space)
  }

  attributes
}

// Reads a name, and any space after it.
fn Parser.name(edit self) -> Text {
  name: Text = @input.eat_until_one_of(name_enders)
  if name.is_empty() { fail @problem("a tag is broken") }
  @input.skip_while(space)
  name
}

fn Parser.skip(edit self, expected: Str) {
  if not @input.eat(expected) { fail @problem("“{expected}” is missing") }
}

// Returns what comes before `end`, and moves past that too.
fn Parser.through(edit self, end: Str) -> Text {
  text: Text = @input.eat_until_text(end)
  @skip(end)
  text
}

// Skips a comment, or an instruction such as <?xml … ?>. Returns whether there was one.
fn Parser.skip_remark(edit self) -> Bool {
  end = if @input.eat("<!--") { "-->" } else if @input.eat("<?") { "?>" } else { return false }
  _ = @through(end)
  true
}

fn Parser.skip_outside_root(edit self) {
  @input.skip_while(space)
  while @skip_remark() { @input.skip_while(space) }
}

fn Parser.unescaped(self, raw: Str) -> Text {
  var text = "", rest = raw
  while rest.cut('&') is (before, some(reference)) {
    (entity, some(after)) = reference.cut(';') else fail @problem("an & has to be written as &amp;")
    text += before
    text.push_char(character_for(entity) else fail @problem("an & has to be written as &amp;"))
    rest = after
  }

  text + rest
}

fn character_for(entity: Str) -> Char? {
  if entity.strip_prefix("#x") is some(hex) { return Char.of(try hex.parse_digits(16)) }
  if entity.strip_prefix("#") is some(digits) { return Char.of(try digits.parse_digits(10)) }

  match entity {
    "amp" => '&'
    "lt" => '<'
    "gt" => '>'
    "quot" => '"'
    "apos" => '\''
    else => none
  }
}
