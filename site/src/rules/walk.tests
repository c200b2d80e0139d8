import ./ending { Guess }
import ./sample { fire, small_bog }

fn walked(spots: [Spot]) -> Walk {
  var walk = Walk(small_bog())
  for spot in spots {
    if not walk.step(spot) { panic("couldn't step to {spot}") }
  }

  walk
}

test "trust rises on firm ground and falls near the event, but not below zero" {
  walk = walked([0, 1, 2, 3, 4, 3, 4])
  expect walk.exchanges.map(it => it.trust_after) == [4, 5, 5, 4, 1, 0, 0]
  expect walk.light() == 8
}

test "he confides by the trust that he had before the step" {
  walk = walked([0, 1, 2, 3, 4])
  expect walk.exchanges.map(it => it.confidence is not none) == [false, false, true, true, false]
}

test "going back and forth on firm ground earns nothing" {
  expect walked([0, 1, 0, 1, 0]).trust == 5
}

test "only the first row can be reached from the bank, and then only neighbors" {
  expect walked([]).reach(4) == :open and walked([]).reach(5) == :too_far
  expect [0, 1, 2, 5].map(to => walked([0]).reach(to)) == [:underfoot, :open, :too_far, :open]
}

test "when the light runs short, only the way forward is open" {
  walk = walked([0, 1, 0, 1, 0, 1, 0, 1, 0, 1])
  expect (walk.reach(0), walk.reach(5)) == (:too_late, :open)
  expect walked([1, 0, 1, 0, 1, 0, 1, 0, 1]).reach(0) == :open
}

test "the choice is made at the gate, and only once" {
  var walk = walked([0, 5, 9, 14, 18])
  expect not walk.finish(:name_it(fire))
  expect walk.step(23) and walk.finish(:walk_around(Guess {}))
  expect not walk.finish(:name_it(fire)) and not walk.step(24)
}
