import ./ending { Guess }
import ./sample { fire, small_bog }

fn walked(spots: [Spot]) -> Walk {
  var walk = Walk(small_bog())
  for spot in spots {
    if not walk.step(spot) { panic("couldn't step to {spot}") }
  }

  walk
}

test "trust rises on firm ground and falls near the event, but not below zero" {
  walk = walked([0, 1, 2, 3, 4, 3, 4])
  expect walk.exchanges.map(it => it.trust_after) == [4, 5, 5, 4, 1, 0, 0]
  expect walk.light() == 8
}

test "he confides by the trust that he had before the step" {
  walk = walked([0, 1, 2, 3, 4])
  expect walk.exchanges.map(it => it.confidence is not none) == [false, false, true, true, false]
}

test "going back and forth on firm ground earns nothing" {
  expect walked([0, 1, 0, 1, 0]).trust == 5
}

test "only the first row can be reached from the bank, and then only neighbors" {
  expect walked([]).reach(4) == :open and walked([]).reach(5) == :too_far
  expect [0, 1, 2, 5].map(to => walked([0]).reach(to)) == [:underfoot, :open, :too_far, :open]
}

test "when the light runs short, only the way forward is open" {
  walk = walked([0, 1, 0, 1, 0, 1, 0, 1, 0, 1])
  expect (walk.reach(0), walk.reach(5)) == (:too_late, :open)
  expect walked([1, 0, 1, 0, 1, 0, 1, 0, 1]).reach(0) == :open
}

test "the choice is made at the gate, and only once" {
  var walk = walked([0, 5, 9, 14, 18])
  expect not walk.finish(:name_it(fire))
  expect walk.step(23) and walk.finish(:walk_around(Guess {}))
  expect not walk.finish(:name_it(fire)) and not walk.step(24)
}

test "a follow-up is answered as a step there would be, but earns nothing and takes no light" {
  var walk = walked([0, 1])
  expect walk.follow_ups() == [:mother, :winter]
  expect walk.follow_up(:winter)
  expect walk.exchanges[2]
    == Exchange { ..walked([0, 1, 2]).exchanges[2], move: :follow_up, spot: 1 }
  expect (walk.spot(), walk.light(), walk.follow_ups_left()) == (some(1), 13, 2)
}

test "a follow-up costs what a step would, and he confides by the trust that he had before it" {
  var walk = walked([0, 1, 2])
  expect walk.trust == 5 and walk.follow_up(:boats) and walk.trust == 4
  expect walk.exchanges[3].confidence == Statement.scar(:fire, 0)
  expect walk.step(3) and walk.trust == 3 and walk.follow_up(:davy) and walk.trust == 0
  expect walk.exchanges[5].confidence is none
}

test "a first step still earns after a follow-up, and a second doesn't" {
  var walk = walked([2])
  expect walk.step(3) and walk.step(2) and walk.follow_up(:bees) and walk.trust == 1
  expect walk.step(1) and walk.trust == 2
  expect walk.step(2) and walk.step(1) and walk.trust == 2
}

test "only a subject in this step's answer that you haven't raised can be followed up, and just one" {
  expect walked([]).follow_ups().is_empty() and walked([4]).follow_ups().is_empty()
  var walk = walked([2, 3])
  expect walk.follow_ups() == [:davy]
  expect not walk.follow_up(:winter) and not walk.follow_up(:mother)
  walk = walked([1])
  expect walk.follow_up(:winter) and walk.follow_ups().is_empty() and not walk.follow_up(:mother)
  expect walk.step(0) and walk.step(1) and walk.follow_ups() == [:mother]
}

test "there are three follow-ups in a walk, and none after the ending" {
  var walk = walked([])
  for (spot, subject) in [(0, Subject.father), (1, :mother), (2, :boats)] {
    expect walk.step(spot) and walk.follow_up(subject)
  }

  expect walk.step(3) and walk.exchanges[6].mentions().has(:davy) and walk.follow_ups().is_empty()

  walk = walked([0, 5, 9, 14, 18, 23])
  expect walk.follow_ups() == [:turf]
  expect walk.finish(:walk_around(Guess {})) and not walk.follow_up(:turf)
}
