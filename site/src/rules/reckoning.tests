import ./sample { small_bog }

fn possible_grounds(walk: Walk, subject: Subject) -> List<Ground> { chart(walk).grounds(subject) }

test "a subject that he mentions is within a link of the one that you raised" {
  var walk = Walk(small_bog())
  expect possible_grounds(walk, :davy) == Ground.all
  expect walk.step(3)
  expect possible_grounds(walk, :boats) == [:sore]
  expect possible_grounds(walk, :davy) == [:raw, :sore, :tender]
  expect heard_with(walk, :boats) == [:davy, :winter]
}

test "two mentions narrow a subject down" {
  var walk = Walk(small_bog())
  expect walk.step(1)
  expect possible_grounds(walk, :winter) == [:tender, :faint]
  expect walk.step(2)
  expect possible_grounds(walk, :mother) == [:tender, :faint]

  // Your mother or boats must be at 2 links, and your mother can't be.
  expect possible_grounds(walk, :boats) == [:sore]
}

test "whatever is tied to firm ground is firm" {
  var walk = Walk(small_bog())
  expect walk.step(0)
  expect possible_grounds(walk, :father) == [:firm]
}
