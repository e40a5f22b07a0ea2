// Turns a file's bytes into text. Older accounting programs write UTF-16, Windows-1252 or
// ISO-8859-15, so those are read as well as UTF-8.
import ./element { Problem }

// Windows-1252 is Latin-1, apart from these characters for the bytes 0x80 to 0x9f.
const windows_extras: List<Char> = "€�‚ƒ„…†‡ˆ‰Š‹Œ�Ž��‘’“”•–—˜™š›œ�žŸ".chars.list()

// So is ISO-8859-15, apart from these for the bytes 0xa4 to 0xbe.
const latin_9_extras: List<Char> = "€¥Š§š©ª«¬\u{ad}®¯°±²³Žµ¶·ž¹º»ŒœŸ".chars.list()

const quotes = ascii_set(`"'`)
const space = ascii_set(" \t\r\n")

pub fn decode(bytes: [u8]) -> Text {
  if bytes.starts_with("%PDF") {
    fail Problem { message: "This is a PDF. Open the XML file that came with it." }
  }

  text = text_of(bytes) else fail Problem { message: "This isn't a text file, so it can't be XML." }
  (text.strip_prefix("\u{feff}") else text).replace("\r\n", "\n").replace("\r", "\n")
}

fn text_of(bytes: [u8]) -> Text? {
  if bytes is [0xff, 0xfe, ..] {
    return Text.from_utf16(List.filled_by(bytes.size / 2, at => bytes.le16(2 * at) else never))
  }

  if bytes is [0xfe, 0xff, ..] {
    return Text.from_utf16(List.filled_by(bytes.size / 2, at => bytes.be16(2 * at) else never))
  }

  if bytes.has(0) { return none }
  if bytes.utf8() is some(text) { return text }

  // A file that gets here and says it's Latin-1 or UTF-8 is most likely from Windows.
  (start, end) = find_declared_encoding(bytes) else (0, 0)
  declared = bytes[start..end].utf8_lossy()
  match declared.lower_ascii() {
    "iso-8859-15" | "latin9" => from_single_bytes(bytes, 0xa4, latin_9_extras)
    "windows-1252" | "cp1252" | "iso-8859-1" | "latin1" | "utf-8" | "" =>
      from_single_bytes(bytes, 0x80, windows_extras)
    else => fail Problem {
      message: "This file declares the encoding “{declared}”, in which the page can't read it. Ask for it in UTF-8.",
    }
  }
}

// Reads Latin-1, with `extras` for the bytes from `first_extra` on.
fn from_single_bytes(bytes: [u8], first_extra: Int, extras: [Char]) -> Text {
  var text = ""
  for byte in bytes {
    text.push_char(extras.get(Int(byte) - first_extra) else Char(byte))
  }

  text
}

// A file is always saved as UTF-8, so its declaration has to say that, whatever it came in.
pub fn encode(xml: Str) -> List<u8> {
  (start, end) = find_declared_encoding(xml) else return xml.bytes
  concat([xml[..start], "UTF-8", xml[end..]])
}

// Where the encoding's name starts and ends. Like the parser, this allows space before the
// declaration.
fn find_declared_encoding(xml: [u8]) -> (Int, Int)? {
  after_name = try xml.trim_start_chars(space).strip_prefix("<?xml")
  if not space.has(try after_name.first()) { return none }
  declaration = xml[..try xml.find_bytes("?>")]
  attribute = try declaration.find_bytes("encoding")
  start = attribute + (try declaration[attribute..].find_in(quotes)) + 1
  (start, start + (try declaration[start..].find_in(quotes)))
}
