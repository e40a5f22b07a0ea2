import test_tabs { open_tab }
import ../testing/page_steps { open_xml }

with test_tabs

test "the guide's own example is read, and adds up" {
  tab = open_xml(example)
  expect tab.is_visible("This invoice adds up")
}

test "a file that can't be read leads to the guide" {
  tab = open_xml("<Order/>")
  tab.click("See the format that the page reads")
  expect tab.is_visible("The format")
  tab.click("Done")
  expect not tab.is_visible("The format")
}
