// Chooses the reader for a file's format.
import ../rules/invoice { Invoice }
import ./limits { check_size }
import ./own_reader { read_own }
import ./standard_reader { read_standard }
import ./syntax { syntax_of }
import ./xml_parser { parse }

pub fn read_invoice(text: Str) -> Invoice {
  root = parse(text)
  invoice = match syntax_of(root) {
    some(syntax) => read_standard(root, syntax)
    none => read_own(root)
  }

  check_size(invoice)
  invoice
}
