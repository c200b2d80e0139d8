// The page's own words during the walk, as opposed to his.
import ../rules/deduction { Chart }
import ../rules/exchange { Exchange }
import ../rules/history { Ground }
import ../rules/talk { Trust, trust_needed }
import ../rules/walk { Reach }

pub fn distance(ground: Ground) -> Text {
  links = ground.links else return "firm"
  links.with_noun("link", "links")
}

// Such as "1–3", for grounds that are listed nearest first.
pub fn span(grounds: [Ground]) -> Text {
  nearest = grounds[0].links else return "firm"
  farthest = grounds[grounds.size - 1].links else return "?"
  if nearest == farthest { "{nearest}" } else { "{nearest}–{farthest}" }
}

// What follows from the two subjects that he mentioned.
pub fn clue(exchange: Exchange) -> Text {
  [first, second] = exchange.mentions() else return "This is part of it."
  links = exchange.ground.links else return "So {first.label} and {second.label} are firm too."
  "So {first.label} or {second.label} must be at {(links - 1).with_noun("link", "links")}."
}

// Names whichever of the two subjects might still be at 1 link.
pub fn lead(exchange: Exchange, chart: Chart) -> Text {
  suspects = exchange.mentions().filter(subject => chart.is_suspect(subject))
  "From {exchange.subject.label}: {suspects.map(it => Text(it.label)).join(" or ")}."
}

// What the ground does as you raise a subject.
pub fn tremor(exchange: Exchange) -> Str {
  if exchange.move == :follow_up { yonder(exchange.ground) } else { underfoot(exchange.ground) }
}

table underfoot(ground: Ground) -> Str {
  :raw    => "The whole bog heaves."
  :sore   => "The ground shudders."
  :tender => "The ground quivers."
  :faint  => "The faintest tremor."
  :firm   => "Nothing stirs."
}

table yonder(ground: Ground) -> Str {
  :raw    => "That tussock heaves, and the whole bog with it."
  :sore   => "Over there, the ground shudders."
  :tender => "Over there, the ground quivers."
  :faint  => "Over there, the faintest tremor."
  :firm   => "Over there, nothing stirs."
}

pub fn silence(ground: Ground) -> Str {
  match ground {
    :raw => "You stand by him while the bog heaves. It's a long time before his breath comes easy."
    :sore => "The two of you wait out the shudder. His grip loosens on the stick."
    :tender => "You watch the water together until it has nearly stopped quivering."
    :faint | :firm => panic("no silence is kept on easy ground")
  }
}

// What he does as he answers. It goes by the subject, so that it varies from step to step.
pub fn gesture(exchange: Exchange) -> Str {
  choices: [Str] = match exchange.ground {
    :raw => ["He stops dead.", "His jaw sets.", "He looks hard at the hills."]
    :sore => [
      "He pulls his cap down.",
      "He tests the moss with his stick.",
      "He walks a bit faster.",
    ]
    :tender => ["He takes a moment.", "He rubs the back of his neck.", "He glances at the water."]
    :faint => ["He nods.", "He considers it.", "He shifts his stick to the other hand."]
    :firm => ["His shoulders come down.", "He very nearly smiles.", "He leans on his stick."]
  }

  choices[Int(exchange.subject) % choices.size]
}

pub fn trust_change(exchange: Exchange) -> Text {
  change = exchange.trust_after - exchange.trust_before
  if change == 0 { return "Trust holds" }
  if change > 0 { "Trust +{change}" } else { "Trust −{-change}" }
}

pub fn openness(trust: Trust) -> Text {
  match [0, 1, 2, 3].first_where(links => trust >= trust_needed(links)) {
    none => "He isn't ready to confide anything."
    some(0) => "He'd tell you all of it, if you named it."
    some(links) => "He'll confide as near as {links.with_noun("link", "links")}."
  }
}

pub table refusal(reach: Reach) -> Str {
  :too_far   => "That's too far to step. Choose a pale label beside you."
  :too_late  => "The light is going. There's only time to head for the gate."
  :underfoot => "You're standing on that one."
  :walk_over => "The walk is over."
  :open      => ""
}
