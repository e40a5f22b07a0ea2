test "umlauts survive each encoding" {
  expect decode([0x4d, 0xfc, 0x80]) == "Mü€"
  expect decode([0xff, 0xfe, 0x4d, 0, 0xfc, 0]) == "Mü"
  expect decode([0xef, 0xbb, 0xbf, 0x4d, 0xc3, 0xbc, 13, 10, 13]) == "Mü\n\n"
  expect decode([0xfe, 0xff, 0, 0x4d, 0, 0xfc]) == "Mü"
  expect decode([0x9f]) == "Ÿ"
}

test "a file that isn't text is refused" {
  expect decode([0x50, 0x4b, 3, 4, 0]) fails Problem { .. }
}
