import ./sample { small_bog }

test "a subject that he mentions is within a link of the one that you raised" {
  var walk = Walk(small_bog())
  expect possible_grounds(walk, :davy) == Ground.all
  expect walk.step(3)
  expect possible_grounds(walk, :boats) == [:sore]
  expect possible_grounds(walk, :davy) == [:raw, :sore, :tender]
  expect heard_with(walk, :boats) == [:davy, :winter]
}

test "two mentions narrow a subject down" {
  var walk = Walk(small_bog())
  expect walk.step(1)
  expect possible_grounds(walk, :winter) == [:tender, :faint]
  expect walk.step(2)
  expect possible_grounds(walk, :mother) == [:tender, :faint]
  expect possible_grounds(walk, :boats) == [:sore, :tender, :faint]
}

test "whatever is tied to firm ground is firm" {
  var walk = Walk(small_bog())
  expect walk.step(0)
  expect possible_grounds(walk, :father) == [:firm]
}
