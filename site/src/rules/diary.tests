import ./bog { all_spots }

test "any walk comes back the same from its diary" (
  number: BogNumber,
  turns: List<u8>,
  guess: Guess,
  speaks: Bool,
) {
  var walk = Walk(Bog.numbered(number))
  for turn in turns {
    open = all_spots.filter(spot => walk.reach(spot) == :open)
    if not open.is_empty() { expect walk.step(open[Int(turn) % open.size]) }
  }

  _ = walk.finish(
    if speaks and guess.whole() is some(event) { :name_it(event) } else { :walk_around(guess) }
  )
  expect json.decode<Diary>(json.encode(Diary.about(walk, guess))).replay() == walk
}

test "a diary that leaps across the bog is followed only up to the leap" {
  walk = Diary { bog: 7, steps: [0, 26, 1], decision: :walked_around }.replay()
  expect walk.exchanges.size == 1 and walk.parting is none
}
