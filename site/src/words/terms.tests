import ../reading/reader { read_invoice }
import ../reading/syntax { Syntax }
import ../testing/standard_invoices { xml_with_terms }
import ../testing/standard_xml { TestTerms }

type Hundredths = Int where 0 <= it <= 10_000

test "a code is put into words" {
  (code, words) = each(
    ("#SKONTO#TAGE=14#PROZENT=2.00#", "2% Skonto within 14 days"),
    ("#SKONTO#TAGE=1#PROZENT=0.25#", "0,25% Skonto within 1 day"),
    ("#SKONTO#TAGE=1000#PROZENT=2.00#", "2% Skonto within 1000 days"),
    ("#SKONTO#TAGE=030#PROZENT=00.00#", "0% Skonto within 30 days"),
    ("#SKONTO#TAGE=7#PROZENT=10.00#BASISBETRAG=1500.10#", "10% Skonto within 7 days on 1.500,10 €"),
    ("#SKONTO#TAGE=7#PROZENT=2.50#BASISBETRAG=-5.00#", "2,5% Skonto within 7 days on −5,00 €"),
  )
  expect passages_of(code) == [Passage { words, is_code: true }]
}

test "a code that doesn't fit stays as it came" {
  code = each(
    "#SKONTO#",
    "#SKONTO#TAGE=bald#",
    "#SKONTO#TAGE=14#",
    "#SKONTO#TAGE=#PROZENT=2.00#",
    "#SKONTO#TAGE=-1#PROZENT=2.00#",
    "#SKONTO#TAGE= 14#PROZENT=2.00#",
    "#SKONTO#TAGE=99999999999999999999#PROZENT=2.00#",
    "#SKONTO#PROZENT=2.00#TAGE=14#",
    "#SKONTO#TAGE=14#PROZENT=2.00",
    "#SKONTO#TAGE=14#PROZENT=2#",
    "#SKONTO#TAGE=14#PROZENT=2,00#",
    "#SKONTO#TAGE=14#PROZENT=2.e1#",
    "#SKONTO#TAGE=14#PROZENT=-2.00#",
    "#SKONTO#TAGE=14#PROZENT=100.01#",
    "#SKONTO#TAGE=14#PROZENT=2.00#netto",
    "#SKONTO#TAGE=14#PROZENT=2.00#AB=500.00#",
    "#SKONTO#TAGE=14#PROZENT=2.00#BASISBETRAG=1.500#",
    "#SKONTO#TAGE=14#PROZENT=2.00#BASISBETRAG=99999999999999999999.00#",
    "#SKONTO#TAGE=14#PROZENT=2.00#BASISBETRAG=500.00#AB=1.00#",
    "#VERZUG#TAGE=14#PROZENT=2.00#",
  )
  expect passages_of(code) == [Passage { words: code }]
}

test "the text around a code keeps its place" {
  text = "Ab Zugang: #SKONTO#TAGE=14#PROZENT=2.00# #SKONTO#TAGE=bald# sonst netto"
  expect passages_of(text).map(passage => passage.words)
    == ["Ab Zugang:", "2% Skonto within 14 days", "#SKONTO#TAGE=bald# sonst netto"]
}

test "any days, percentage and basis come out as they went in" (
  days: u8,
  share: Hundredths,
  cents: i32,
) {
  (percent, basis) = (Euros.units(share), Euros.units(cents))
  [Passage { words, .. }] = passages_of(
    "#SKONTO#TAGE={days}#PROZENT={percent}#BASISBETRAG={basis}#"
  ) else panic("a code is one passage")
  expect words.starts_with(
    "{page_notation.percent(Fine.units(share * 10_000))} Skonto within {days} day"
  )
  expect words.ends_with(" on {page_notation.euros(basis)}")
}

fn lines_for(sets: [TestTerms]) -> List<Text> {
  terms_lines(read_invoice(xml_with_terms(sets, each(Syntax.all))).payment_terms)
}

test "a Skonto's period keeps its unit, and what can't be read stays as it came" {
  (percent, period, unit, words) = each(
    ("2.0000", "1.00", "DAY", "2% Skonto within 1 day"),
    ("2", "1000", "DAY", "2% Skonto within 1.000 days"),
    ("2", "1", "MON", "2% Skonto within 1 MON"),
    ("2", "14", "", "2% Skonto within 14 (no unit given)"),
    ("2,5", "zehn", "DAY", "2,5% Skonto within zehn days"),
  )
  expect lines_for([TestTerms { percent, period, unit }]) == [words]
}

test "a set is one line but for its codes, and each line has the set's date" {
  sets: List<TestTerms> = [
    TestTerms { texts: ["Rate 1", "Bar"], due: "2027-01-11" },
    TestTerms { texts: ["#SKONTO#TAGE=7#PROZENT=2.00# Rate 2"], due: "2027-02-03" },
    TestTerms { due: "bald" },
  ]
  expect lines_for(sets) == [
    "Rate 1 · Bar · by 11.01.2027",
    "2% Skonto within 7 days · by 03.02.2027",
    "Rate 2 · by 03.02.2027",
    "by bald",
  ]
}

test "UBL's own due date gets a line just if a set of terms has another" {
  (due, payable, lines) = each(
    ("2027-02-03", "03.02.2027", "2% Skonto"),
    ("2027-01-11", "See the payment terms", "by 03.02.2027\n2% Skonto · by 11.01.2027"),
  )
  xml = xml_with_terms([TestTerms { percent: "2", due }], :ubl)
  sets = read_invoice(
    xml.replace("</IssueDate>", "</IssueDate><DueDate>2027-02-03</DueDate>")
  ).payment_terms
  expect payable_by(sets) == payable and terms_lines(sets).join("\n") == lines
}

test "a second date in one set isn't dropped" {
  xml = xml_with_terms([TestTerms { texts: ["Bar"], due: "2027-01-11" }], :cii)
  twice =
    xml.replace("</DueDateDateTime>", "<DateTimeString>20270203</DateTimeString></DueDateDateTime>")
  expect terms_lines(read_invoice(twice).payment_terms) == ["Bar · by 11.01.2027", "by 03.02.2027"]
}
