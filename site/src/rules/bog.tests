fn neighbors(spot: Spot) -> List<Spot> { all_spots.filter(other => are_neighbors(spot, other)) }

test "a tussock's neighbors are the ones beside it and the nearest in the next rows" {
  expect neighbors(0) == [1, 5]
  expect neighbors(6) == [1, 2, 5, 7, 10, 11]
  expect neighbors(13) == [8, 12, 17]
  expect neighbors(26) == [21, 22, 25]
  expect (row(4), row(5), row(22), row(23)) == (0, 1, 4, last_row)
}

test "every subject has one tussock, and the first row is harmless" (number: BogNumber) {
  bog = Bog.numbered(number)
  expect Set.of(bog.layout).size == subject_count
  expect bog.layout[..5].all(subject => (bog.history.ground(subject).links else 9) > 2)
}
