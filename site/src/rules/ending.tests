import ./sample { fire, small_history }

fn ending(choice: Choice, trust: Trust) -> Ending { part(small_history(), choice, trust).ending }

test "naming it ends by whether you're right, and then by trust" {
  expect ending(:name_it(fire), 9) == :told
  expect ending(:name_it(fire), 8) == :too_soon
  expect ending(:name_it(Event { ..fire, trouble: :money }), 10) == :mistaken
}

test "walking around it ends by trust, and then by whether you know the three subjects" {
  knowing = Guess { person: :davy, place: :mill, time: :flood }
  expect ending(:walk_around(knowing), 7) == :understood
  expect ending(:walk_around(knowing), 6) == :only_a_walk
  expect ending(:walk_around(Guess { ..knowing, person: :nan }), 7) == :good_company
  expect ending(:walk_around(Guess { ..knowing, place: :forge }), 7) == :good_company
  expect ending(:walk_around(Guess { ..knowing, time: none }), 10) == :good_company
}
