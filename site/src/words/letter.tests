import ../reading/syntax { Syntax }
import ../samples { Sample }
import ../testing/own_judge { judge }
import ../testing/own_printer { report_on }
import ../testing/own_supplier { Faults, Order, bill }
import ../testing/own_xml { group_xml, invoice_xml, line_xml, totals_xml }
import ../testing/reports { report_of }
import ../testing/standard_invoices { per_piece_invoice }
import ../testing/standard_judge { as_seen, judge_unchecked }
import ../testing/standard_printer { standard_report }
import ../testing/standard_supplier as standard
import ./explanation { explain }
import ./notation { Notation }
import ./working { working }

test "the German letter raises one mistake, and only names what follows from it" {
  letter = write_letter(report_of(Sample.per_hundred.xml), :german)
  expect letter.subject == "Rechnung RE-26-4817: Bitte um Berichtigung"
  expect letter.body == """
    Sehr geehrte Damen und Herren,

    bei der Prüfung Ihrer Rechnung RE-26-4817 vom 14.12.2026 haben wir eine Abweichung festgestellt:

    1. Position 2, Betrag vor Rabatt (Washer A13, hardened)
    Ausgewiesen sind 1.732,50 €. Wir errechnen 17,33 € (450 × 3,85 € ÷ 100). Der Preis gilt je 100 Einheiten, wurde aber offenbar je Einheit berechnet.

    Folgerichtig gerechnet, aber entsprechend anzupassen: Position 2, Rabatt; Position 2, Nettobetrag; Summe der Positionen; Bemessungsgrundlage 19%; Umsatzsteuer 19%; Gesamtbetrag netto; Umsatzsteuer gesamt; Gesamtbetrag brutto; Zahlbetrag.

    Nach unserer Berechnung beträgt der Zahlbetrag 875,44 € statt 2.712,38 €. Bitte senden Sie uns eine berichtigte Rechnung.

    Mit freundlichen Grüßen
    Hallstein Maschinenbau GmbH
    """
}

test "the English letter keeps a second mistake apart from the first" {
  paragraphs = write_letter(report_of(Sample.two_mistakes.xml), :english).body
    .split_text("\n\n")
    .list()
    .map(it => "{it}")
  expect paragraphs[1].ends_with("we found 2 discrepancies:")
  expect paragraphs[2..4].join("\n") == """
    1. Line 1 discount (Round bar 42CrMo4, Ø 60 mm)
    The invoice states 142.86 €. We calculate 228.57 € (2,857.14 € × 8%). The stated figure matches 5% instead of 8%.
    2. Base for 19%
    The invoice states 3,793.81 €. We calculate 3,979.51 € (3,793.81 € + 185.70 €). “Freight” seems to have been left out. Once the earlier figures are corrected, it comes to 3,893.80 €.
    """
  expect paragraphs[5].contains("the amount due is 4,633.62 € instead of 4,700.33 €.")
}

test "a letter about a misprint doesn't dispute the amount due" {
  body = write_letter(report_of(Sample.misprint.xml), :english).body
  expect body.contains("swapped.\n\nThe amount due of 1,449.78 € is not affected.")
}

test "a missing tax group isn't said to state zero" {
  body =
    write_letter(report_of(invoice_xml(line_xml(5, 5, 19) + totals_xml(5, 5, 0))), :english).body
  expect body.contains("1. Base for 19%\nWe calculate 5.00 €")
}

test "a letter works out a line's amount that the supplier's file doesn't state" {
  body = write_letter(report_of(per_piece_invoice().xml(each(Syntax.all))), :german).body
  expect body.contains("1. Position 10, Nettobetrag (Part)\n")
  expect body.contains("115,00 € (500 × 25,00 € ÷ 100 − 10,00 €). Der Preis gilt je 100 Einheiten,")
}

test "whatever the invoice gives as an address, the link opens the letter, and adds nothing to it" (
  recipient: Text,
) {
  link = Letter { subject: "A&B", body: "1\n2" }.mail_link(recipient)
  expect link.is_valid()
  expect "{link}".cut('?').1 == "subject=A%26B&body=1%0D%0A2"
}

test "a letter raises each mistake once, only names what carries it, and gives the right amount due" (
  order: Order,
  faults: Faults,
  language: Language,
) {
  sent = faults.on(order)
  verdicts = judge(sent)
  mistakes = order.roles().filter(role => verdicts[role] == :mistake)
  if mistakes.is_empty() { return }

  report = report_on(sent)
  writer = Writer { report, voice: letter_voice(language) }
  letter = write_letter(report, language)
  paragraphs = letter.body.split_text("\n\n").list()
  points = paragraphs.filter(paragraph => paragraph[0].is_digit())
  expect points.size == mistakes.size
  for role in mistakes {
    raised = points.filter(point => point.contains(". {writer.heading(role)}\n"))
    expect raised.size == 1
    expect sent.left_out.has(role)
      or raised[0].contains(" {writer.euros(Euros.units(sent.printed[role]))}. W")
  }

  carriers = order.roles().filter(role => verdicts[role] == :carried).map(role => writer.name(role))
  expect names_listed(paragraphs[2 + points.size]).sorted() == carriers.sorted()

  due = writer.euros(Euros.units(bill(order, []).printed[:total(:due)]))
  expect paragraphs[paragraphs.size - 2].cut_text("€").0.ends_with(" {due.replace("€", "")}")
}

test "a letter names each unchecked discount and charge and no other, or else counts it" (
  order: standard.Order,
  faults: standard.Faults,
  syntax: Syntax,
  language: Language,
) {
  var sent = standard.bill(order, faults: faults)
  sent.printed[:total(:due)] += 100_000_000  // So there's always something to write about.
  report = standard_report(sent, syntax: syntax)
  (writer, body) =
    (Writer { report, voice: letter_voice(language) }, write_letter(report, language).body)
  unchecked = judge_unchecked(as_seen(sent))
  points = body.lines().filter(line => line.starts_with("– "))
  expect points.size == min(unchecked.size, 11)
  for at, (role, lacks_basis, cents) in unchecked[..min(unchecked.size, 10)] {
    kept = if lacks_basis {
      writer.voice.pick("Den Betrag von", "Its sum of")
    } else {
      writer.voice.pick("Den Grundbetrag von", "Its basis of")
    }

    expect points[at].starts_with(
      "– {writer.heading(role)}: {kept} {writer.euros(Euros.units(cents))} "
    )
  }
}

// Whether each percentage in the text has this notation's decimal point, if it has any.
fn has_rates_of(notation: Notation, text: Str) -> Bool {
  text.words()
    .list()
    .all(word => not word.has('%') or not word.cut('%').0.contains(notation.separator))
}

test "every percentage is in German notation, except in the English letter" (
  order: Order,
  faults: Faults,
  language: Language,
) {
  report = report_on(faults.on(order))
  for entry in report.audit.entries {
    words = [figure_name(entry.figure.role, report.invoice, :page), explain(report, entry)]
      + working(report, entry).map(row => row.label)
    expect words.filter(text => not has_rates_of(:german, text)) == []
  }

  notation: Notation = if language == :english { :english } else { :german }
  expect report.traces.is_empty() or has_rates_of(notation, write_letter(report, language).body)
}

// The names after a paragraph's colon, if it has one.
fn names_listed(paragraph: Str) -> List<Text> {
  (_, some(names)) = paragraph.cut_text(": ") else return []
  (names.strip_suffix(".") else names).split_text("; ").list().map(name => "{name}")
}

test "the German letter words a part that's miscounted, and swapped digits" {
  (due, cause) = each(
    ("1440.16", "„Anzahlung“ wurde offenbar doppelt berücksichtigt."),
    ("5940.16", "„Anzahlung“ wurde offenbar mit falschem Vorzeichen berücksichtigt."),
    ("2904.16", "Offenbar handelt es sich um einen Zahlendreher."),
  )
  report = report_of(Sample.clean.xml.replace("2940.16", due))
  expect write_letter(report, :german).body.contains(cause)
}

// Each line is worth 10.00, and only their sum is wrong.
fn with_wrong_sum(line_count: Size) -> Report {
  (net, tax) = (Euros(10 * line_count), Euros.units(190 * line_count))
  lines = line_xml(10, 10, 19).repeat(line_count)
  report_of(invoice_xml(lines + group_xml(19, net, tax) + totals_xml(99, net, tax)))
}

test "a sum of six amounts is written out, and one of seven is described" {
  (line_count, language, sum) = each(
    (7, Language.german, "70,00 € (Summe von 7 Beträgen)"),
    (7, Language.english, "70.00 € (the sum of 7 amounts)"),
    (6, Language.german, "60,00 € (10,00 € + 10,00 € + 10,00 € + 10,00 € + 10,00 € + 10,00 €)"),
    (6, Language.english, "60.00 € (10.00 € + 10.00 € + 10.00 € + 10.00 € + 10.00 € + 10.00 €)"),
  )
  expect write_letter(with_wrong_sum(line_count), language).body.contains(sum)
}
