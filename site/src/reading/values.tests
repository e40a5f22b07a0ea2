import ./element { Problem }
import ./xml_parser { parse }

type Whole = Int where 0 <= it <= 99
type Digit = Int where 0 <= it <= 9
type Decimals = List<Digit> where 1 <= it.size <= 8
type Zeros = Int where 0 <= it <= 6

test "a number is read just if it has no more decimals than allowed, be they zeros or not" (
  whole: Whole,
  digits: Decimals,
  zeros: Zeros,
) {
  decimals = digits.map(digit => "{digit}").join("") + "0".repeat(zeros)
  element = parse("<A>{whole}.{decimals}</A>")
  written = NumberText { element, text: element.value() }

  if decimals.size <= 2 {
    expect "{written.amount().value}" == "{whole}.{decimals.pad_end(2, fill: '0')}"
  } else {
    expect written.amount() fails Problem { .. }
  }

  if decimals.size <= 6 {
    expect "{written.number().value}" == "{whole}.{decimals.pad_end(6, fill: '0')}"
    expect written.percent() == written.number().value
  } else {
    expect written.number() fails Problem { .. }
    expect written.percent() fails Problem { .. }
  }
}
