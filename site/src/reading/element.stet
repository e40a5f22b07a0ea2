// XML as a tree in which each element remembers where it came from.
import ../rules/figure { Source }

// Why a file can't be read, in words for the clerk.
pub data Problem { message: Text, line: Int? = none }

pub data Element {
  name: Text,
  attributes: Map<Text, Text>,
  source: Source,
  text: Text = "",
  children: List<Element> = [],
}

// A problem whose sentence begins with this element's tag.
pub fn Element.problem(self, rest: Str) -> Problem {
  Problem { message: "<{@name}> {rest}", line: @source.line }
}

// The page's own format refuses anything unknown. If a misspelled discount were skipped, the page
// would accuse the supplier of a mistake that they didn't make.
pub fn Element.allow(self, children: [Str], attributes: [Str] = []) {
  @allow_children(children)
  @allow_attributes(name => attributes.has(name))
}

// The same element, which may hold nothing but text and these attributes.
pub fn Element.leaf(self, attributes: [Str] = []) -> read Element {
  @allow([], attributes: attributes)
  self
}

pub fn Element.allow_children(self, children: [Str]) {
  if @children.first_where(child => not children.has(child.name)) is some(stranger) {
    fail stranger.problem("doesn't belong in <{@name}>.")
  }

  if not children.is_empty() and not @text.is_blank() {
    fail @problem("has text between its elements.")
  }
}

pub fn Element.allow_attributes(self, is_known: fn(Str) -> Bool) {
  for name, _ in @attributes {
    if not is_known(name) { fail @problem("can't have the attribute “{name}”.") }
  }
}

// The element's text, with its white space tidied. Most are numbers, which have none.
pub fn Element.value(self) -> Text {
  if @text.bytes.any(byte => byte.is_space()) { @text.words().list().join(" ") } else { @text }
}

pub fn Element.required_value(self) -> Text {
  value = @value()
  if value.is_empty() { fail @problem("is empty.") }
  value
}

// Returns an empty text if there's no such attribute.
pub fn Element.attribute(self, name: Str) -> Text { (@attributes.get(name) else "").trim() }

// A path is a child's name, or several names such as "Price/BaseQuantity". An empty one leads to
// the element itself.
pub fn Element.all(self, path: Str) -> List<read Element> {
  if path.is_empty() { return [self] }

  (name, rest) = path.cut('/')
  var found = List<read Element>()
  for child in @children {
    if child.name != name { continue }
    if rest is some(deeper) { found.append(child.all(deeper)) } else { found.push(child) }
  }

  found
}

// Of two numbers, there's no telling which is meant.
pub fn Element.optional(self, path: Str) -> read Element? {
  found = @all(path)
  if found is [_, second, ..] { fail second.problem("appears twice in <{@name}>.") }
  if found is [only] { only } else { none }
}

pub fn Element.required(self, path: Str) -> read Element { @optional(path) else fail @lacks(path) }

pub fn Element.lacks(self, path: Str) -> Problem {
  (parent, name) = path.cut_last('/')
  @problem("has no <{name else parent}>.")
}

// Those that aren't empty.
pub fn Element.filled(self, path: Str) -> List<read Element> {
  @all(path).filter(element => not element.value().is_empty())
}

pub fn Element.texts(self, path: Str) -> List<Text> {
  @filled(path).map(element => element.value())
}

// Returns an empty text if there's none.
pub fn Element.first_text(self, path: Str) -> Text { @texts(path).first() else "" }
