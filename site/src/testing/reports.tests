import ../reading/reader { read_invoice }
import ../rules/report { Report }

pub fn report_of(xml: Str) -> Report { Report(read_invoice(xml)) }
