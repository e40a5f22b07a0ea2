// Wording for the supplier. It lists each mistake once, and only names the figures that carry them.
import ../rules/audit { Entry }
import ../rules/cause { Cause, likely_cause }
import ../rules/figure { Role }
import ../rules/footing { Unchecked, unchecked_in }
import ../rules/formula { Operand, Pricing }
import ../rules/money { Euros }
import ../rules/report { Report }
import ./causes { cause_in_words }
import ./kept { kept_in_words }
import ./names { figure_name }
import ./voice { Language, Voice, letter_voice }

// A longer sum is described, and not written out.
const most_operands_shown = 6

const most_unchecked_named = 10

pub data Letter { subject: Text, body: Text }

// A link can't hold a list of addresses, or a name beside one. The clerk then fills that in.
pub fn Letter.mail_link(self, recipient: Str) -> Href {
  body = @body.replace("\n", "\r\n")
  addressed: Href = "mailto:{recipient}?subject={@subject}&body={body}"
  if addressed.is_valid() { addressed } else { "mailto:?subject={@subject}&body={body}" }
}

pub fn write_letter(report: Report, language: Language) -> Letter {
  require not report.traces.is_empty()

  writer = Writer { report, voice: letter_voice(language) }
  var paragraphs = writer.opening()
  for at, trace in report.traces {
    paragraphs.push("{at + 1}. {writer.mistake(report.entry_at(trace.mistake))}")
  }

  if report.carried_count() > 0 { paragraphs.push(writer.carried()) }
  unchecked = unchecked_in(report)
  if not unchecked.is_empty() { paragraphs.push(writer.unchecked(unchecked)) }
  paragraphs.append(writer.closing())
  Letter { subject: writer.subject(), body: paragraphs.join("\n\n") }
}

type Writer { report: read Report, voice: Voice }

fn Writer.name(self, role: Role) -> Text { figure_name(role, @report.invoice, @voice) }

fn Writer.euros(self, value: Euros) -> Text { @voice.notation.euros(value) }

fn Writer.subject(self) -> Text {
  number = @report.invoice.number
  @voice.pick(
    "Rechnung {number}: Bitte um Berichtigung",
    "Invoice {number}: request for a correction",
  )
}

fn Writer.opening(self) -> List<Text> {
  number = @report.invoice.number
  date = @voice.notation.date(@report.invoice.issued_on)
  count = @report.traces.size
  found = if count == 1 {
    @voice.pick("eine Abweichung", "one discrepancy")
  } else {
    @voice.pick("{count} Abweichungen", "{count} discrepancies")
  }

  [
    @voice.pick("Sehr geehrte Damen und Herren,", "Dear Sir or Madam,"),
    @voice.pick(
      "bei der Prüfung Ihrer Rechnung {number} vom {date} haben wir {found} festgestellt:",
      "In checking your invoice {number} of {date}, we found {found}:",
    ),
  ]
}

fn Writer.mistake(self, entry: Entry) -> Text {
  (stated, computed) = (@euros(entry.stated()), @euros(entry.from_stated))
  var sentences = List<Text>()
  if entry.figure.presence is :stated(_) {
    sentences.push(@voice.pick("Ausgewiesen sind {stated}.", "The invoice states {stated}."))
  }

  sentences.push(
    "{@voice.pick("Wir errechnen", "We calculate")} {computed} ({@calculation(entry)})."
  )
  if likely_cause(@report, entry) is some(cause) {
    sentences.push(cause_in_words(cause, @report.invoice, @voice))
  }

  if entry.correct != entry.from_stated {
    correct = @euros(entry.correct)
    sentences.push(
      @voice.pick(
        "Nach Berichtigung der vorangehenden Beträge sind es {correct}.",
        "Once the earlier figures are corrected, it comes to {correct}.",
      )
    )
  }

  "{@heading(entry.figure.role)}\n{sentences.join(" ")}"
}

fn Writer.heading(self, role: Role) -> Text {
  at = role.line() else return @name(role)
  "{@name(role)} ({@report.invoice.lines[at].description})"
}

// It's made from the stated figures, so the supplier can follow it on their own copy.
fn Writer.calculation(self, entry: Entry) -> Text {
  operands = entry.figure.formula.operands
  match entry.figure.formula.operation {
    :given(amount) => @euros(amount)
    :sum if operands.is_empty() and entry.figure.role is :total(:discounts | :charges) =>
      @voice.pick("keine solchen Posten", "no such items")
    :sum => @sum(operands)
    :percent(rate) => {
      base = if operands.size == 1 { @sum(operands) } else { "[{@sum(operands)}]" }
      "{base} × {@voice.notation.percent(rate)}"
    }
    :priced(pricing) => @product(pricing)
  }
}

fn Writer.product(self, pricing: Pricing) -> Text {
  quantity = @voice.notation.number(pricing.quantity)
  price = @voice.notation.price(pricing.price)
  "{quantity} × {price} €{if pricing.per > 1 { " ÷ {pricing.per}" } else { "" }}"
}

fn Writer.sum(self, operands: [Operand]) -> Text {
  if operands.is_empty() {
    return @voice.pick("keine Posten zu diesem Steuersatz", "no items at this rate")
  }

  if operands.size > most_operands_shown {
    return @voice.pick("Summe von {operands.size} Beträgen", "the sum of {operands.size} amounts")
  }

  var text = ""
  for at, operand in operands {
    if operand.is_subtracted { text += " − " } else if at > 0 { text += " + " }
    part = @report.entry_at(operand.figure).figure
    text += if part.presence == :worked_out and part.formula.operation is :priced(pricing) {
      @product(pricing)
    } else {
      @euros(part.stated)
    }
  }

  text.trim()
}

fn Writer.carried(self) -> Text {
  carriers = @report.audit.entries.filter(entry => entry.verdict == :carried)
  names = carriers.map(entry => @name(entry.figure.role)).join("; ")
  @voice.pick(
    "Folgerichtig gerechnet, aber entsprechend anzupassen: {names}.",
    "Correctly worked out from the above, and so to be changed with it: {names}.",
  )
}

fn Writer.unchecked(self, items: [Unchecked]) -> Text {
  lead = @voice.pick(
    "Unsere Beträge stehen unter Vorbehalt, da wir Folgendes nicht prüfen konnten:",
    "Our figures rest on the following, which we could not check:",
  )
  request = @voice.pick("Bitte berechnen Sie diesen Posten neu.", "Please work this out again.")
  var points = items[..min(items.size, most_unchecked_named)].map(item => {
    kept = kept_in_words(item.kept, @voice)
    "– {@heading(item.role)}: {kept} {request}"
  })

  rest = items.size - points.size
  if rest > 0 {
    points.push(
      @voice.pick(
        "– Dasselbe gilt für {rest} {if rest == 1 { "weiteren" } else { "weitere" }} Posten mit fehlendem oder nicht nachvollziehbarem Grundbetrag.",
        "– The same goes for {rest} more whose basis is missing or follows from nothing else on the invoice.",
      )
    )
  }

  "{lead}\n{points.join("\n")}"
}

fn Writer.closing(self) -> List<Text> {
  due = @report.entry(:total(:due))
  (stated, correct) = (@euros(due.stated()), @euros(due.correct))
  outcome = if due.is_wrong() {
    @voice.pick(
      "Nach unserer Berechnung beträgt der Zahlbetrag {correct} statt {stated}.",
      "By our calculation, the amount due is {correct} instead of {stated}.",
    )
  } else {
    @voice.pick(
      "Der Zahlbetrag von {stated} ändert sich dadurch nicht.",
      "The amount due of {stated} is not affected.",
    )
  }

  request = @voice.pick(
    "Bitte senden Sie uns eine berichtigte Rechnung.",
    "Please send us a corrected invoice.",
  )
  [
    "{outcome} {request}",
    "{@voice.pick("Mit freundlichen Grüßen", "Yours faithfully,")}\n{@report.invoice.buyer.name}",
  ]
}
