import ./moves { make_a_move }

test "any walk comes back the same from its diary" (
  number: BogNumber,
  turns: List<u8>,
  guess: Guess,
  speaks: Bool,
) {
  var walk = Walk(Bog.numbered(number))
  for turn in turns { make_a_move(edit walk, turn) }

  _ = walk.finish(
    if speaks and guess.whole() is some(event) { :name_it(event) } else { :walk_around(guess) }
  )
  expect json.decode<Diary>(json.encode(Diary.about(walk, guess))).replay() == walk
}

test "a diary that leaps across the bog is followed only up to the leap" {
  walk = Diary { bog: 7, steps: [0, 26, 1], decision: :walked_around }.replay()
  expect walk.exchanges.size == 1 and walk.parting is none
}

// In bog 7, these steps are onto curlews, cutting turf and the school.
test "a follow-up and a silence come back in the order that they were made" {
  walk = json.decode<Diary>(
    `{"bog":7,"steps":[1,5,9],"asides":[{"silence":2},{"follow_up":[2,"gale"]}]}`
  ).replay()
  expect walk.exchanges.map(it => it.move) == [:step, :step, :silence, :follow_up, :step]
}

test "a diary is followed only up to a follow-up or a silence that wasn't on offer" {
  aside = each(Aside.silence(1), :follow_up(1, :chapel))
  expect Diary { bog: 7, steps: [1, 5], asides: [aside] }.replay().exchanges.size == 1
}
