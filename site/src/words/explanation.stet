// Says in a sentence or two what became of a figure, or of the whole invoice.
import ../rules/arithmetic { adds_up }
import ../rules/audit { Entry }
import ../rules/cause { Cause, likely_cause }
import ../rules/money { Euros }
import ../rules/report { Report }
import ./causes { cause_in_words }
import ./names { figure_name }
import ./notation { page_notation }

pub fn explain(report: Report, entry: Entry) -> Text {
  match entry.verdict {
    :right => explain_right(report, entry)
    :carried => explain_carried(report, entry)
    :mistake => explain_mistake(report, entry)
  }
}

fn explain_right(report: Report, entry: Entry) -> Str {
  formula = entry.figure.formula
  if formula.operation is :given(_) {
    "Nothing on the invoice can confirm this amount, so compare it with your own records."
  } else if entry.figure.presence == :worked_out {
    "The file doesn't state this amount, so it's worked out from the quantity and the price."
  } else if entry.from_stated != entry.correct {
    "This is the right amount, though a figure that leads to it is wrong. That mistake wasn't carried here."
  } else if formula.operands.any(operand => report.entry_at(operand.figure).is_wrong()) {
    "This is the right amount. What's wrong before it cancels out, or is lost in rounding."
  } else {
    "This is just what the calculation gives."
  }
}

fn explain_carried(report: Report, entry: Entry) -> Text {
  inherited = "It's {too_high_or_low(entry.difference())} only because of an earlier mistake."
  shortcut =
    entry.shortcut else return "This is worked out correctly from the stated figures. {inherited}"
  skipped = report.entry_at(shortcut.skipped.figure)
  name = figure_name(skipped.figure.role, report.invoice, :page)
  if skipped.verdict == :mistake {
    "This is worked out correctly, once the misprint in “{name}” is set aside. {inherited}"
  } else {
    "This is worked out correctly, with “{name}” taken afresh from the stated figures before it. {inherited}"
  }
}

fn explain_mistake(report: Report, entry: Entry) -> Text {
  own = explain_slip(report, entry)
  if entry.from_stated == entry.correct { return own }
  "{own} It would be {page_notation.euros(entry.from_stated)} without this slip, and the rest comes from an earlier mistake."
}

// What went wrong at this step alone.
pub fn explain_slip(report: Report, entry: Entry) -> Text {
  match likely_cause(report, entry) {
    some(cause) => cause_in_words(cause, report.invoice, :page)
    none => "It's {too_high_or_low(entry.own_error())} for the figures that it's worked out from."
  }
}

fn too_high_or_low(difference: Euros) -> Text {
  "{page_notation.euros(difference.abs())} too {if difference > 0 { "high" } else { "low" }}"
}

pub fn describe_effect(on_due: Euros) -> Text {
  if on_due == 0 { return "It doesn't reach the amount due." }
  if on_due > 0 {
    "It adds {page_notation.euros(on_due)} to the amount due."
  } else {
    "It takes {page_notation.euros(-on_due)} off the amount due."
  }
}

pub fn headline(report: Report) -> Text {
  claim (result == "This invoice adds up") == adds_up(report.invoice)

  mistakes = match report.traces.size {
    0 => return "This invoice adds up"
    1 => "One mistake"
    else => "{report.traces.size} separate mistakes"
  }

  carried = report.carried_count()
  if carried == 0 { return "{mistakes}, carried no further" }
  "{mistakes}, carried into {carried} more {if carried == 1 { "figure" } else { "figures" }}"
}
