// XML as a tree in which each element remembers where it came from.
import ../rules/figure { Source }

// Why a file can't be read, in words for the clerk.
pub data Problem { message: Text, line: Int? = none }

pub data Element {
  name: Text,
  attributes: Map<Text, Text>,
  source: Source,
  text: Text = "",
  children: List<Element> = [],
}

// A problem whose sentence begins with this element's tag.
pub fn Element.problem(self, rest: Str) -> Problem {
  Problem { message: "<{@name}> {rest}", line: @source.line }
}

// Anything unknown is refused. If a misspelled discount were skipped, the page would accuse the
// supplier of a mistake that they didn't make.
pub fn Element.allow(self, children: [Str], attributes: [Str] = []) {
  @allow_children(children)
  @allow_attributes(name => attributes.has(name))
}

pub fn Element.allow_children(self, children: [Str]) {
  if @children.first_where(child => not children.has(child.name)) is some(stranger) {
    fail stranger.problem("doesn't belong in <{@name}>.")
  }

  if not children.is_empty() and not @text.is_blank() {
    fail @problem("has text between its elements.")
  }
}

pub fn Element.allow_attributes(self, is_known: fn(Str) -> Bool) {
  for name, _ in @attributes {
    if not is_known(name) { fail @problem("can't have the attribute “{name}”.") }
  }
}

// The text of an element that holds nothing else.
pub fn Element.value(self, attributes: [Str] = []) -> Text {
  @allow([], attributes: attributes)
  @text.words().list().join(" ")
}

pub fn Element.optional(self, name: Str) -> read Element? {
  at = try @children.find_where(child => child.name == name)
  if @children[at + 1..].first_where(child => child.name == name) is some(second) {
    fail second.problem("appears twice in <{@name}>.")
  }

  @children[at]
}

pub fn Element.required(self, name: Str) -> read Element {
  @optional(name) else fail @problem("has no <{name}>.")
}
