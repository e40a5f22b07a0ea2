import ./xml_parser { parse }

test "a missing, repeated or unknown part is refused" {
  root = parse(`<A x="1"><B/><B/></A>`)
  expect root.required("C") fails Problem { message: "<A> has no <C>.", .. }
  expect root.optional("B") fails Problem { message: "<B> appears twice in <A>.", .. }
  expect root.allow(["C"]) fails Problem { message: "<B> doesn't belong in <A>.", .. }
  expect root.allow(["B"]) fails Problem { message: "<A> can't have the attribute “x”.", .. }
  expect parse("<A>5<B/></A>").allow(["B"]) fails Problem { .. }
}

test "a path goes through every parent that has its name, and a problem names its last element" {
  root = parse("<A><B><C> 1 </C><C/></B><C>2</C><B><C>3</C></B></A>")
  expect root.all("B/C").size == 3 and root.texts("B/C") == ["1", "3"]
  expect root.required("").name == "A"
  expect root.optional("B/C") fails Problem { message: "<C> appears twice in <A>.", .. }
  expect root.required("B/D") fails Problem { message: "<A> has no <D>.", .. }
}
