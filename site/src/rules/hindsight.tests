import ../testing/bare_figures { derived, item }

test "the amount that a later figure was worked out from fits better" {
  figures = [item(999, 1), derived(19, [0], operation: :percent(19))]
  expect fits_better(figures, 0, 100, 110) and not fits_better(figures, 0, 110, 100)
}

test "a tax that follows from the stated base says nothing of what was meant" {
  // This is 5.5% of 34.10 and of 34.11, but not of 34.08.
  figures = [item(34.10, 1), derived(1.88, [0], operation: :percent(5.5))]
  expect not fits_better(figures, 0, 34.11, 34.08)
}
