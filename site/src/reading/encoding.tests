test "umlauts survive each encoding" {
  expect decode([0x4d, 0xfc, 0x80]) == "Mü€"
  expect decode([0xff, 0xfe, 0x4d, 0, 0xfc, 0]) == "Mü"
  expect decode([0xef, 0xbb, 0xbf, 0x4d, 0xc3, 0xbc, 13, 10, 13]) == "Mü\n\n"
  expect decode([0xfe, 0xff, 0, 0x4d, 0, 0xfc]) == "Mü"
  expect decode([0x9f]) == "Ÿ"
}

// Returns the text of a file that has these bytes after a declaration.
fn read_as(encoding: Str, body: [u8], before: Str = "") -> Text {
  start = "{before}<?xml version='1.0' encoding='{encoding}'?>"
  decode(concat([start, body]))[start.size..]
}

fn in_case(name: Str, is_upper: Bool) -> Text {
  if is_upper { name.upper_ascii() } else { name.lower_ascii() }
}

// The bytes from 0xa0 up, and what the standards' tables have for those before 0xc0.
const upper_bytes: List<u8> = List.filled_by(96, at => u8(0xa0 + at))
const latin_1_signs = "\u{a0}¡¢£¤¥¦§¨©ª«¬\u{ad}®¯°±²³´µ¶·¸¹º»¼½¾¿"
const latin_9_signs = "\u{a0}¡¢£€¥Š§š©ª«¬\u{ad}®¯°±²³Žµ¶·ž¹º»ŒœŸ¿"
const letters = "ÀÁÂÃÄÅÆÇÈÉÊËÌÍÎÏÐÑÒÓÔÕÖ×ØÙÚÛÜÝÞßàáâãäåæçèéêëìíîïðñòóôõö÷øùúûüýþÿ"

const latin_9_names: List<Text> = ["ISO-8859-15", "latin9"]
const windows_names: List<Text> = ["Windows-1252", "cp1252", "ISO-8859-1", "latin1", "UTF-8"]

test "every character of a declared encoding is read, whatever the name's case" {
  (is_upper, before) = (each(false, true), each("", "\n "))
  for name in latin_9_names {
    expect read_as(in_case(name, is_upper), upper_bytes, before: before) == latin_9_signs + letters
  }

  for name in windows_names {
    read = read_as(in_case(name, is_upper), concat([[0x80], upper_bytes]), before: before)
    expect read == "€{latin_1_signs}{letters}"
  }
}

test "a file that declares no encoding is read as Windows-1252" {
  start =
    each("<?xml version='1.0'?>", "<A encoding='x'>", "<?xml-stylesheet href='encoding' type='x'?>")
  expect decode(concat([start, [0x80, 0xa4]])) == "{start}€¤"
}

test "any other encoding is refused by its name, unless the bytes are UTF-8 or UTF-16" (
  number: u16,
) {
  name = "{each("ISO-8859-", "latin", "cp", "UTF-")}{number}"
  if (latin_9_names + windows_names).has(name) { return }

  expect read_as(name, "ä €") == "ä €"
  declaration = "<?xml version='1.0' encoding='{name}'?>"
  wide = declaration.bytes.flat_map(byte => [byte, 0])
  expect decode(concat([[0xff, 0xfe], wide, [0xe4, 0]])) == "{declaration}ä"

  said = read_as(name, [0xe4]) catch problem { problem.message }
  expect said.contains("“{name}”")
}

test "a file that isn't text is refused" {
  expect decode([0x50, 0x4b, 3, 4, 0]) fails Problem { .. }
}

test "a saved file declares the encoding that it has, and is otherwise unchanged" (body: Text) {
  set_time_limit(120s)
  (quote, equals) = (each("'", "\""), each("=", " = "))
  rest = "{each("", " standalone='yes'")}?><A encoding='x'>{body}</A>"
  start = "<?xml{each(" ", "\n")}version='1.0' encoding{equals}{quote}"
  declared = each("UTF-8", "UTF-16", "windows-1252", "ISO-8859-1")
  expect encode("{start}{declared}{quote}{rest}").utf8() == "{start}UTF-8{quote}{rest}"
}

test "a file that declares no encoding is saved as it is" {
  xml = each("", "<?xml version='1.0'?><A encoding='x'/>", "<A encoding='x'><?b?></A>", "<?xml enc")
  expect encode(xml) == xml.bytes
}
