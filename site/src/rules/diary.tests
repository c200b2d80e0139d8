import ./moves { make_a_move }

test "any walk comes back the same from its diary" (
  number: BogNumber,
  turns: List<(u8, Trouble?)>,
  guess: Guess,
  speaks: Bool,
) {
  var walk = Walk(Bog.numbered(number))
  for (turn, hunch) in turns { make_a_move(edit walk, turn, hunch: hunch) }

  _ = walk.finish(
    if speaks and guess.whole() is some(event) { :name_it(event) } else { :walk_around(guess) }
  )
  expect json.decode<Diary>(json.encode(Diary.about(walk, guess))).replay() == walk
}

test "a diary that leaps across the bog is followed only up to the leap" {
  walk = Diary { bog: 7, steps: [0, 26, 1], decision: :walked_around }.replay()
  expect walk.exchanges.size == 1 and walk.parting is none
}

// In bog 7, these steps are onto curlews, cutting turf and the school.
test "a follow-up and a silence come back in the order that they were made" {
  walk = json.decode<Diary>(
    `{"bog":7,"steps":[1,5,9],"asides":[{"silence":2},{"follow_up":[2,"gale"]}]}`
  ).replay()
  expect walk.exchanges.map(it => it.move) == [:step, :step, :silence, :follow_up, :step]
}

test "a diary is followed only up to a follow-up or a silence that wasn't on offer" {
  aside = each(Aside.silence(1), :follow_up(1, :chapel))
  expect Diary { bog: 7, steps: [1, 5], asides: [aside] }.replay().exchanges.size == 1
}

// These steps are onto curlews and the forge, three times over. The forge's own denial is of a
// fire.
test "each move comes back with its own hunch, and never with the guess" {
  walk = json.decode<Diary>(
    `{"bog":7,"steps":[1,0,1,0,1,0],"asides":[{"silence":2}],"guess":{"trouble":"money"},`
      + `"hunches":[{"move":4,"trouble":"fall"}]}`
  ).replay()
  expect walk.exchanges.filter_map(it => it.confidence)
    == [:denial(:fire), :denial(:fall), :denial(:fire)]
}
