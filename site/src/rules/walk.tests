import ./ending { Guess }
import ./sample { fire, small_bog }

fn walked(spots: [Spot]) -> Walk {
  var walk = Walk(small_bog())
  for spot in spots {
    if not walk.step(spot) { panic("couldn't step to {spot}") }
  }

  walk
}

test "trust rises on firm ground and falls near the event, but not below zero" {
  walk = walked([0, 1, 2, 3, 4, 3, 4])
  expect walk.exchanges.map(it => it.trust_after) == [4, 5, 5, 4, 1, 0, 0]
  expect walk.light() == 8
}

test "he confides by the trust that he had before the step" {
  walk = walked([0, 1, 2, 3, 4])
  expect walk.exchanges.map(it => it.confidence is not none) == [false, false, true, true, false]
}

test "going back and forth on firm ground earns nothing" {
  expect walked([0, 1, 0, 1, 0]).trust == 5
}

test "only the first row can be reached from the bank, and then only neighbors" {
  expect walked([]).reach(4) == :open and walked([]).reach(5) == :too_far
  expect [0, 1, 2, 5].map(to => walked([0]).reach(to)) == [:underfoot, :open, :too_far, :open]
}

test "when the light runs short, only the way forward is open" {
  walk = walked([0, 1, 0, 1, 0, 1, 0, 1, 0, 1])
  expect (walk.reach(0), walk.reach(5)) == (:too_late, :open)
  expect walked([1, 0, 1, 0, 1, 0, 1, 0, 1]).reach(0) == :open
}

test "the choice is made at the gate, and only once" {
  var walk = walked([0, 5, 9, 14, 18])
  expect not walk.finish(:name_it(fire))
  expect walk.step(23) and walk.finish(:walk_around(Guess {}))
  expect not walk.finish(:name_it(fire)) and not walk.step(24)
}

test "a follow-up is answered as a step there would be, but earns nothing and takes no light" {
  var walk = walked([0, 1])
  expect walk.follow_ups() == [:mother, :winter]
  expect walk.follow_up(:winter)
  expect walk.exchanges[2]
    == Exchange { ..walked([0, 1, 2]).exchanges[2], move: :follow_up, spot: 1 }
  expect (walk.spot(), walk.light(), walk.follow_ups_left()) == (some(1), 13, 2)
}

test "a follow-up costs what a step would, and he confides by the trust that he had before it" {
  var walk = walked([0, 1, 2])
  expect walk.trust == 5 and walk.follow_up(:boats) and walk.trust == 4
  expect walk.exchanges[3].confidence == Statement.scar(:fire, 0)
  expect walk.step(3) and walk.trust == 3 and walk.follow_up(:davy) and walk.trust == 0
  expect walk.exchanges[5].confidence is none
}

test "a first step still earns after a follow-up, and a second doesn't" {
  var walk = walked([2])
  expect walk.step(3) and walk.step(2) and walk.follow_up(:bees) and walk.trust == 1
  expect walk.step(1) and walk.trust == 2
  expect walk.step(2) and walk.step(1) and walk.trust == 2
}

test "only a subject in this step's answer that you haven't raised can be followed up, and just one" {
  expect walked([]).follow_ups().is_empty() and walked([4]).follow_ups().is_empty()
  var walk = walked([2, 3])
  expect walk.follow_ups() == [:davy]
  expect not walk.follow_up(:winter) and not walk.follow_up(:mother)
  walk = walked([1])
  expect walk.follow_up(:winter) and walk.follow_ups().is_empty() and not walk.follow_up(:mother)
  expect walk.step(0) and walk.step(1) and walk.follow_ups() == [:mother]
}

test "there are three follow-ups in a walk, and none after the ending" {
  var walk = walked([])
  for (spot, subject) in [(0, Subject.father), (1, :mother), (2, :boats)] {
    expect walk.step(spot) and walk.follow_up(subject)
  }

  expect walk.step(3) and walk.exchanges[6].mentions().has(:davy) and walk.follow_ups().is_empty()

  walk = walked([0, 5, 9, 14, 18, 23])
  expect walk.follow_ups() == [:turf]
  expect walk.finish(:walk_around(Guess {})) and not walk.follow_up(:turf)
}

test "a silence is offered at 1, 2 and 3 links, and once on each tussock" {
  ways: List<List<Spot>> = [[], [0], [1], [2], [3], [4]]
  expect ways.map(way => walked(way).can_keep_silence()) == [false, false, false, true, true, true]
  var walk = walked([2])
  expect walk.keep_silence() and not walk.keep_silence()
  expect walk.step(3) and walk.keep_silence()
  expect walk.step(2) and not walk.keep_silence()
  expect (walk.spot(), walk.light(), walk.follow_ups_left()) == (some(2), 10, 3)
}

test "in a silence he confides by the trust that it leaves, and only what he hasn't yet" {
  cases: List<(List<Spot>, Trust, Statement?)> = [
    ([2], 4, :denial(:money)),
    ([3], 3, none),
    ([0, 1, 2], 7, none),
    ([1, 2, 3], 4, none),
    ([2, 1, 0, 1, 2, 3], 6, none),
  ]

  for (way, trust, fact) in cases {
    var walk = walked(way)
    expect walk.keep_silence()
    expect (walk.trust, walk.exchanges[way.size].confidence) == (trust, fact)
  }
}

test "a fact that he gave in a follow-up isn't given again in a silence" {
  var walk = walked([0, 1, 2])
  expect walk.follow_up(:boats) and walk.step(3) and walk.keep_silence() and walk.trust == 5
  expect walk.exchanges[3..].map(it => it.confidence is not none) == [true, false, false]
}

test "a silence goes by the tussock underfoot, before or after a follow-up" {
  var before = walked([2]), after = walked([2])
  expect before.keep_silence() and before.follow_up(:mother)
  expect after.follow_up(:mother) and after.keep_silence() and after.follow_ups().is_empty()
  expect before.exchanges[1] == after.exchanges[2]
}

test "a silence isn't offered if the light would then fall short of the last row" {
  var walk = walked([2, 1, 2, 1, 2, 1, 2, 1, 2])
  expect walk.keep_silence() and walk.light() == 5
  expect (walk.reach(1), walk.reach(6)) == (:too_late, :open)
  expect not walked([1, 2, 1, 2, 1, 2, 1, 2, 1, 2]).can_keep_silence()
}

// In the small bog it was a fire, and the winter's own denial is of stolen money.
test "he denies your hunch in a step, a follow-up or a silence, unless it's the truth" {
  (hunch, denied) = each((Trouble.fall, Trouble.fall), (:money, :money), (:fire, :money))
  var stepped = walked([0, 1]), asked = walked([0, 1]), silent = walked([2])
  expect stepped.step(2, hunch: hunch) and asked.follow_up(:winter, hunch: hunch)
  expect silent.keep_silence(hunch: hunch)
  for walk in [stepped, asked, silent] {
    expect walk.exchanges.filter_map(it => it.confidence) == [:denial(denied)]
  }
}

test "he denies a hunch once, and a new one when you come back" {
  var walk = walked([0])
  for hunch in [Trouble.fall, :fall, :letter, :fall] {
    expect walk.step(1, hunch: hunch) and walk.step(2, hunch: hunch)
  }

  expect walk.exchanges.filter_map(it => it.confidence)
    == [:denial(:fall), :denial(:money), :denial(:letter), :denial(:money)]
}

test "a hunch changes nothing at one or two links, and gets no second fact in a silence" {
  var walk = walked([0, 1, 2])
  expect walk.keep_silence(hunch: :fall) and walk.step(3, hunch: :fall)
  expect walk.keep_silence(hunch: :fall) and walk.step(4, hunch: :fall)
  expect walk.exchanges[3..].map(it => it.confidence)
    == [none, :scar(:fire, 0), none, :confession(:fire, :davy)]
}
