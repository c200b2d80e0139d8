import ../rules/sample { small_bog }

test "the swing is in proportion to the tremor" {
  jolt = each(0.0, 0.5, 1.0)
  least = swing(:faint, jolt)
  expect least > 0.0
  expect Ground.all.map(ground => (swing(ground, jolt) / least).round_to(6))
    == [4.0, 3.0, 2.0, 1.0, 0.0]
}

test "a step that interrupts a hop carries on from the same place, and arrives" {
  var walk = Walk(small_bog())
  var motion = Motion.at_rest(walk)
  expect walk.step(0)
  motion.advance(walk, 0.2)
  in_the_air = motion.place()
  expect walk.step(1)
  motion.advance(walk, 0.0)
  expect motion.place() == in_the_air and motion.jolt() == 0.0
  motion.advance(walk, hop_time)
  expect motion.place().x.is_near(places.tussock(1).x, 0.0001) and motion.jolt() == 1.0
}

test "a follow-up jolts the bog and spends no light, a silence does the opposite, and neither hops" {
  var walk = Walk(small_bog())
  expect walk.step(2)
  var motion = Motion.at_rest(walk)
  (place, dusk) = (motion.place(), motion.dusk)

  expect walk.follow_up(:mother)
  motion.advance(walk, hop_time)
  expect motion.jolt() == 1.0 and motion.dusk == dusk
  expect motion.place() == place and motion.hop() == 1.0

  motion.advance(walk, quake_time)
  expect walk.keep_silence()
  motion.advance(walk, hop_time)
  expect motion.jolt() == 0.0 and motion.dusk > dusk
  expect motion.place() == place and motion.hop() == 1.0
}
