// From a file's contents to a report, or to the reason why there can't be one.
import charset
import ../rules/money { TooLarge }
import ../rules/report { Report }
import ./element { Problem }
import ./reader { read_invoice }

pub type Outcome = checked(Frozen<Report>) | unreadable(Problem)

pub fn examine(xml: Str) -> Outcome {
  invoice = read_invoice(xml) catch problem { return :unreadable(problem) }
  report = Report(invoice) catch TooLarge(_) {
    return :unreadable(Problem {
      message: "A figure works out to more than twelve digits, which the format can't hold.",
    })
  }

  :checked(Frozen.of(report))
}

// Older accounting programs write UTF-16 or Windows-1252, so those are read as well as UTF-8.
pub fn decode(bytes: [u8]) -> Text {
  if bytes.starts_with("%PDF") {
    fail Problem { message: "This is a PDF. Open the XML file that came with it." }
  }

  (text, _) = charset.decode_text_file(bytes)
    else fail Problem { message: "This isn't a text file, so it can't be XML." }
  text.replace("\r\n", "\n").replace("\r", "\n")
}
