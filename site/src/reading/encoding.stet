// Turns a file's bytes into text. Older accounting programs write UTF-16 or Windows-1252, so those
// are read as well as UTF-8.
import ./element { Problem }

// Windows-1252 is Latin-1, apart from these characters for the bytes 0x80 to 0x9f.
const windows_extras: List<Char> = "€�‚ƒ„…†‡ˆ‰Š‹Œ�Ž��‘’“”•–—˜™š›œ�žŸ".chars.list()

pub fn decode(bytes: [u8]) -> Text {
  if bytes.starts_with("%PDF") {
    fail Problem { message: "This is a PDF. Open the XML file that came with it." }
  }

  text = text_of(bytes) else fail Problem { message: "This isn't a text file, so it can't be XML." }
  (text.strip_prefix("\u{feff}") else text).replace("\r\n", "\n").replace("\r", "\n")
}

fn text_of(bytes: [u8]) -> Text? {
  if bytes is [0xff, 0xfe, ..] {
    return Text.from_utf16(List.filled_by(bytes.size / 2, at => bytes.le16(2 * at) else never))
  }

  if bytes is [0xfe, 0xff, ..] {
    return Text.from_utf16(List.filled_by(bytes.size / 2, at => bytes.be16(2 * at) else never))
  }

  if bytes.has(0) { return none }
  if bytes.utf8() is some(text) { return text }
  from_windows_1252(bytes)
}

fn from_windows_1252(bytes: [u8]) -> Text {
  var text = ""
  for byte in bytes {
    text.push_char(if byte is 0x80..=0x9f { windows_extras[byte - 0x80] } else { Char(byte) })
  }

  text
}

// The bytes of a file that holds this XML.
pub fn encode(xml: Str) -> List<u8> { xml.bytes }
