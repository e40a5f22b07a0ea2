import ../samples { Sample }

test "umlauts survive each encoding" {
  expect decode([0x4d, 0xfc, 0x80]) == "Mü€"
  expect decode([0xff, 0xfe, 0x4d, 0, 0xfc, 0]) == "Mü"
  expect decode([0xef, 0xbb, 0xbf, 0x4d, 0xc3, 0xbc, 13, 10, 13]) == "Mü\n\n"
}

test "an invoice that works out to an impossible sum is refused" {
  huge = Sample.clean.xml.replace(">3<", ">999999999<").replace("1284.00", "999999999")
  expect examine(huge) is :unreadable(problem) and problem.message.contains("twelve digits")
  expect examine(Sample.clean.xml) is :checked(_)
}
