test "readings agree if none differs, however many are missing" {
  expect Readings { by_paper: [none, 3, none, 3] }.agreed() == 3
  expect Readings.only_in_a(0).agreed() == 0
  expect Readings {}.agreed() is none and Readings {}.is_empty()
}

test "three papers don't outvote a fourth" {
  readings = Readings { by_paper: [8, 8, 8, 8] }.replacing(each(0..max_papers), 3)
  expect readings.agreed() is none and readings.papers_with(8).size == 3
}

test "later papers move up when one is withdrawn" {
  rest = Readings { by_paper: [1, 2, none, 4] }.withdrawing(1)
  expect rest.by_paper == [1, none, 4, none] and rest.values() == [1, 4]
  expect rest.papers_with(4).map(paper => letter(paper)) == ["C"]
  expect rest.are_within(3) and not rest.are_within(2)
}
