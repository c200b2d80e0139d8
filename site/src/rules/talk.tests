import ./sample { fire, small_history, tie }

test "his answer loses a sentence for each link nearer" {
  history = small_history()
  sizes = [Subject.dogs, :mother, :winter, :boats, :davy].map(it => answer(history, it, []).size)
  expect sizes == [5, 4, 3, 2, 1]
  expect answer(history, :davy, []) == [:brush_off(:davy)]
  expect answer(history, :boats, []) == [:tie(tie(:boats, :davy)), :tie(tie(:boats, :winter))]
}

test "he moves on to a tie that you haven't heard, but always keeps the one that leads inward" {
  history = small_history()
  remark = Statement.remark(:winter, 0)
  inward = tie(:boats, :winter)
  mother = tie(:winter, :mother)
  expect answer(history, :winter, []) == [remark, :tie(mother), :tie(inward)]
  expect answer(history, :winter, [inward, mother])
    == [remark, :tie(inward), :tie(tie(:bees, :winter))]
}

test "a painful fact waits for the trust that its closeness takes" {
  history = small_history()
  expect confidence(history, :winter, 2) is none
  expect confidence(history, :winter, 3) == Statement.denial(:money)
  expect confidence(history, :boats, 4) is none
  expect confidence(history, :boats, 5) == Statement.scar(:fire, 0)
  expect confidence(history, :mill, 6) is none
  expect confidence(history, :mill, 7) == Statement.confession(:fire, :mill)
  expect confidence(history, :mother, 10) is none and confidence(history, :dogs, 10) is none
}

test "he tells the story only to someone who is right and trusted" {
  history = small_history()
  wrong = Event { ..fire, time: :winter }
  expect reply_to_naming(history, fire, 9) == :story(fire)
  expect reply_to_naming(history, fire, 8) == :yes(fire)
  expect reply_to_naming(history, wrong, 10) == :no(wrong)
}
