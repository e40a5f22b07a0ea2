type Hundredths = Int where 0 <= it <= 10_000

test "a code is put into words" {
  (code, words) = each(
    ("#SKONTO#TAGE=14#PROZENT=2.00#", "2% Skonto within 14 days"),
    ("#SKONTO#TAGE=1#PROZENT=0.25#", "0,25% Skonto within 1 day"),
    ("#SKONTO#TAGE=030#PROZENT=00.00#", "0% Skonto within 30 days"),
    ("#SKONTO#TAGE=7#PROZENT=10.00#BASISBETRAG=1500.10#", "10% Skonto within 7 days on 1.500,10 €"),
    ("#SKONTO#TAGE=7#PROZENT=2.50#BASISBETRAG=-5.00#", "2,5% Skonto within 7 days on −5,00 €"),
  )
  expect readable_terms(code) == [words]
}

test "a code that doesn't fit stays as it came" {
  code = each(
    "#SKONTO#",
    "#SKONTO#TAGE=bald#",
    "#SKONTO#TAGE=14#",
    "#SKONTO#TAGE=#PROZENT=2.00#",
    "#SKONTO#TAGE=-1#PROZENT=2.00#",
    "#SKONTO#TAGE= 14#PROZENT=2.00#",
    "#SKONTO#TAGE=99999999999999999999#PROZENT=2.00#",
    "#SKONTO#PROZENT=2.00#TAGE=14#",
    "#SKONTO#TAGE=14#PROZENT=2.00",
    "#SKONTO#TAGE=14#PROZENT=2#",
    "#SKONTO#TAGE=14#PROZENT=2,00#",
    "#SKONTO#TAGE=14#PROZENT=2.e1#",
    "#SKONTO#TAGE=14#PROZENT=-2.00#",
    "#SKONTO#TAGE=14#PROZENT=100.01#",
    "#SKONTO#TAGE=14#PROZENT=2.00#netto",
    "#SKONTO#TAGE=14#PROZENT=2.00#AB=500.00#",
    "#SKONTO#TAGE=14#PROZENT=2.00#BASISBETRAG=1.500#",
    "#SKONTO#TAGE=14#PROZENT=2.00#BASISBETRAG=99999999999999999999.00#",
    "#SKONTO#TAGE=14#PROZENT=2.00#BASISBETRAG=500.00#AB=1.00#",
    "#VERZUG#TAGE=14#PROZENT=2.00#",
  )
  expect readable_terms(code) == [code]
}

test "the text around a code keeps its place" {
  expect readable_terms("Ab Zugang: #SKONTO#TAGE=14#PROZENT=2.00# #SKONTO#TAGE=bald# sonst netto")
    == ["Ab Zugang:", "2% Skonto within 14 days", "#SKONTO#TAGE=bald# sonst netto"]
}

test "any days, percentage and basis come out as they went in" (
  days: u8,
  share: Hundredths,
  cents: i32,
) {
  (percent, basis) = (Euros.units(share), Euros.units(cents))
  [words] = readable_terms("#SKONTO#TAGE={days}#PROZENT={percent}#BASISBETRAG={basis}#")
    else panic("a code is one paragraph")
  expect words.starts_with(
    "{notation.percent(Fine.units(share * 10_000))} Skonto within {days} day"
  )
  expect words.ends_with(" on {notation.euros(basis)}")
}
