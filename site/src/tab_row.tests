import ./reading/outcome { examine }

test "no tab is hidden if all fit, and otherwise the later ones make room for the open one" {
  row = List.filled_by(10, id => Tab { id, title: "Rechnung-2027-001.xml", outcome: examine("") })
  expect hidden_tabs(row, 9, 1990).is_empty()
  expect hidden_tabs(row, 9, 1200).map(tab => tab.id) == [3, 4, 5, 6, 7, 8]
  expect hidden_tabs(row, 1, 1200).map(tab => tab.id) == [4, 5, 6, 7, 8, 9]
  expect hidden_tabs(row, 4, 0).size == 9 and hidden_tabs(row[..1], 0, 0).is_empty()
}

test "the label counts the hidden files, those with a mistake and those that were refused" {
  (files, mistaken, refused, label) = each(
    (1, 0, 0, "1 more file, which adds up"),
    (6, 0, 0, "6 more files, which all add up"),
    (6, 0, 1, "6 more files, 1 refused"),
    (6, 2, 3, "6 more files, 2 with a mistake, 3 refused"),
  )
  expect Tally { files, mistaken, refused }.label() == label
}
