test "umlauts survive each encoding" {
  expect decode([0x4d, 0xfc, 0x80]) == "Mü€"
  expect decode([0xff, 0xfe, 0x4d, 0, 0xfc, 0]) == "Mü"
  expect decode([0xef, 0xbb, 0xbf, 0x4d, 0xc3, 0xbc, 13, 10, 13]) == "Mü\n\n"
  expect decode([0xfe, 0xff, 0, 0x4d, 0, 0xfc]) == "Mü"
  expect decode([0x9f]) == "Ÿ"
}

test "a file that isn't text is refused" {
  expect decode([0x50, 0x4b, 3, 4, 0]) fails Problem { .. }
}

test "a saved file declares the encoding that it has, and is otherwise unchanged" (body: Text) {
  set_time_limit(120s)
  (quote, equals) = (each("'", "\""), each("=", " = "))
  rest = "{each("", " standalone='yes'")}?><A encoding='x'>{body}</A>"
  start = "<?xml{each(" ", "\n")}version='1.0' encoding{equals}{quote}"
  declared = each("UTF-8", "UTF-16", "windows-1252", "ISO-8859-1")
  expect encode("{start}{declared}{quote}{rest}").utf8() == "{start}UTF-8{quote}{rest}"
}

test "a file that declares no encoding is saved as it is" {
  xml = each("", "<?xml version='1.0'?><A encoding='x'/>", "<A encoding='x'><?b?></A>", "<?xml enc")
  expect encode(xml) == xml.bytes
}
