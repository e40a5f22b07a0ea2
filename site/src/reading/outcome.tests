import ../samples { Sample }

test "an invoice that works out to an impossible sum is refused" {
  huge = Sample.clean.xml.replace(">3<", ">999999999<").replace("1284.00", "999999999")
  expect examine(huge) is :unreadable(problem) and problem.message.contains("twelve digits")
  expect examine(Sample.clean.xml) is :checked(_)
}
