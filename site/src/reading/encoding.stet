// Turns a file's bytes into text. Older accounting programs write UTF-16 or Windows-1252, so those
// are read as well as UTF-8.
import ./element { Problem }

// Windows-1252 is Latin-1, apart from these characters for the bytes 0x80 to 0x9f.
const windows_extras: List<Char> = "€�‚ƒ„…†‡ˆ‰Š‹Œ�Ž��‘’“”•–—˜™š›œ�žŸ".chars.list()

const quotes = ascii_set(`"'`)

pub fn decode(bytes: [u8]) -> Text {
  if bytes.starts_with("%PDF") {
    fail Problem { message: "This is a PDF. Open the XML file that came with it." }
  }

  text = text_of(bytes) else fail Problem { message: "This isn't a text file, so it can't be XML." }
  (text.strip_prefix("\u{feff}") else text).replace("\r\n", "\n").replace("\r", "\n")
}

fn text_of(bytes: [u8]) -> Text? {
  if bytes is [0xff, 0xfe, ..] {
    return Text.from_utf16(List.filled_by(bytes.size / 2, at => bytes.le16(2 * at) else never))
  }

  if bytes is [0xfe, 0xff, ..] {
    return Text.from_utf16(List.filled_by(bytes.size / 2, at => bytes.be16(2 * at) else never))
  }

  if bytes.has(0) { return none }
  if bytes.utf8() is some(text) { return text }
  from_windows_1252(bytes)
}

fn from_windows_1252(bytes: [u8]) -> Text {
  var text = ""
  for byte in bytes {
    text.push_char(if byte is 0x80..=0x9f { windows_extras[byte - 0x80] } else { Char(byte) })
  }

  text
}

// A file is always saved as UTF-8, so its declaration has to say that, whatever it came in.
pub fn encode(xml: Str) -> List<u8> {
  (start, end) = find_declared_encoding(xml) else return xml.bytes
  concat([xml[..start], "UTF-8", xml[end..]])
}

// Where the encoding's name starts and ends.
fn find_declared_encoding(xml: Str) -> (Int, Int)? {
  if not xml.starts_with("<?xml") { return none }
  declaration = xml.bytes[..try xml.find_bytes("?>")]
  attribute = try declaration.find_bytes("encoding")
  start = attribute + (try declaration[attribute..].find_in(quotes)) + 1
  (start, start + (try declaration[start..].find_in(quotes)))
}
