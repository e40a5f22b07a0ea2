test "an element knows its line and its exact bytes" {
  text = "<A>\n  <B>Müller</B><C per=\"100\">1<!-- x -->2</C>\n<D/></A>"
  root = parse(text)
  source = root.required("C").source
  expect source.line == 2 and source.path == "/A/C"
  expect text[source.start..source.end] == `<C per="100">1<!-- x -->2</C>`
  expect root.required("C").leaf(attributes: ["per"]).value() == "12"

  empty = root.required("D").source
  expect text[empty.start..empty.end] == "<D/>"
}

test "entities are decoded, and white space is tidied" {
  expect parse("<A> Nuts &amp;\n <![CDATA[<bolts>]]> </A>").value() == "Nuts & <bolts>"
}

test "broken XML is refused with its line" {
  expect parse("<A>\n<B></A>") fails Problem { line: some(2), .. }
  expect parse(each("", "%PDF-1.7", "<A/><A/>", "<A>", "<!-- -->")) fails Problem { .. }
}

test "prefixes, numbered characters and either kind of quote are understood" {
  root = parse(`<?xml version="1.0"?><i:A a = 'x"' b="&lt;&#252;&#xDF;" ></i:A ><!-- end -->`)
  expect root.name == "A" and root.attributes.values() == [`x"`, "<üß"]
}

test "bad attributes, entities and nesting are refused" {
  expect parse(
    each("<A b=1/>", "<A b/>", `<A b="1" b="2"/>`, `<A b="1/>`, "<A><!-- </A>")
  ) fails Problem { .. }
  expect parse(
    "<A>{each("a & b", "&x;", "&#xD800;", "&#99999999999999999999;")}</A>"
  ) fails Problem { .. }
  expect parse(`<!DOCTYPE A [<!ENTITY x "y">]><A/>`) fails Problem { .. }
  expect parse("<A>".repeat(100) + "</A>".repeat(100)) fails Problem { .. }
}

expect parse("<A>&gt;&quot;&apos;</A>").value() == `>"'`
