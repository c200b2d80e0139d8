import ../rules/sample { small_bog }
import ../rules/walk { Walk }

// From firm ground to the event, a link at a time: dogs, bees, the winter, boats and Davy.
fn inward() -> List<Exchange> {
  var walk = Walk(small_bog())
  for spot in 0..5 { _ = walk.step(spot) }

  walk.exchanges
}

test "each clue names the two subjects that he mentioned, and the distance of the nearer" {
  expect inward().map(clue) == [
    "So your father and Aunt Peg are firm too.",
    "So your mother or the winter he left must be at 3 links.",
    "So your mother or boats must be at 2 links.",
    "So Cousin Davy or the winter he left must be at 1 link.",
    "This is part of it.",
  ]
}

test "the ground and his manner grow uneasier with each link nearer" {
  expect inward().map(it => "{distance(it.ground)}: {tremor(it)} {gesture(it)}") == [
    "firm: Nothing stirs. His shoulders come down.",
    "4 links: The faintest tremor. He considers it.",
    "3 links: The ground quivers. He takes a moment.",
    "2 links: The ground shudders. He pulls his cap down.",
    "1 link: The whole bog heaves. He stops dead.",
  ]
}

test "a follow-up's tremor is somewhere else, and grows in the same way" {
  expect inward().map(it => tremor(Exchange { ..it, move: :follow_up })) == [
    "Over there, nothing stirs.",
    "Over there, the faintest tremor.",
    "Over there, the ground quivers.",
    "Over there, the ground shudders.",
    "That tussock heaves, and the whole bog with it.",
  ]
}

test "a silence is told by the ground that it's kept on" {
  expect silence(:tender).contains("quiver")
  expect silence(:sore).contains("shudder")
  expect silence(:raw).contains("heave")
}

test span {
  [:firm]                => "firm"
  [:tender]              => "3"
  [:raw, :sore, :tender] => "1–3"
  [:tender, :faint]      => "3–4"
  [:faint, :firm]        => "?"
}
