test "an element knows its line and its exact bytes" {
  text = "<A>\n  <B>Müller</B><C per=\"100\">1<!-- x -->2</C>\n<D/></A>"
  root = parse(text)
  source = root.required("C").source
  expect source.line == 2 and source.path == "/A/C"
  expect text[source.start..source.end] == `<C per="100">1<!-- x -->2</C>`
  expect root.required("C").value(attributes: ["per"]) == "12"

  empty = root.required("D").source
  expect text[empty.start..empty.end] == "<D/>"
}

test "entities are decoded, and white space is tidied" {
  expect parse("<A> Nuts &amp;\n <![CDATA[<bolts>]]> </A>").value() == "Nuts & <bolts>"
}

test "broken XML is refused with its line" {
  expect parse("<A>\n<B></A>") fails Problem { line: some(2), .. }
  expect parse(each("", "%PDF-1.7", "<A/><A/>", "<A>", "<!-- -->")) fails Problem { .. }
}

test "a missing, repeated or unknown part is refused" {
  root = parse(`<A x="1"><B/><B/></A>`)
  expect root.required("C") fails Problem { message: "<A> has no <C>.", .. }
  expect root.optional("B") fails Problem { message: "<B> appears twice in <A>.", .. }
  expect root.allow(["C"]) fails Problem { message: "<B> doesn't belong in <A>.", .. }
  expect root.allow(["B"]) fails Problem { message: "<A> can't have the attribute “x”.", .. }
  expect parse("<A>5<B/></A>").allow(["B"]) fails Problem { .. }
}
