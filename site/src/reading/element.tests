import ./xml_parser { parse }

test "a missing, repeated or unknown part is refused" {
  root = parse(`<A x="1"><B/><B/></A>`)
  expect root.required("C") fails Problem { message: "<A> has no <C>.", .. }
  expect root.optional("B") fails Problem { message: "<B> appears twice in <A>.", .. }
  expect root.allow(["C"]) fails Problem { message: "<B> doesn't belong in <A>.", .. }
  expect root.allow(["B"]) fails Problem { message: "<A> can't have the attribute “x”.", .. }
  expect parse("<A>5<B/></A>").allow(["B"]) fails Problem { .. }
}
