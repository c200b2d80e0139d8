// What you're looking at. None of it is saved, and none of it changes the walk.
import ../rules/chains { shortest_chain }
import ../rules/reckoning
import ../rules/subjects { Subject }
import ../rules/walk { Reach, Walk }
import ./game

// Why the last step that you tried couldn't be taken.
pub var refusal: Reach? = none

// Whether the gate's dialog is open.
pub var is_choosing = false

// Whether you're looking at the history under the bog.
pub var is_under = false
var pointed_at: Subject? = none

// The history stays out of sight until you've chosen.
tested claim if @is_under { game.is_over }

// The subject whose ties are drawn, and the subjects that they lead to.
pub live in_view = if @pointed_at is none and not game.is_over {
  game.walk.exchanges.last()?.subject
} else {
  @pointed_at
}

pub live tied_to_view = @in_view.map(subject => ties_shown(game.walk, subject, @is_under)) else []

fn ties_shown(walk: Walk, subject: Subject, is_under: Bool) -> List<Subject> {
  if is_under { return shortest_chain(walk.bog.history, subject) }
  reckoning.heard_with(walk, subject)
}

pub fn point_at(subject: Subject?) { @pointed_at = subject }

internal fn show_refusal(reach: Reach?) { @refusal = reach }

pub fn go_to_gate() {
  @is_choosing = game.walk.is_at_gate() and not game.is_over
  @refusal = if game.walk.is_at_gate() { none } else { :too_far }
}

pub fn leave_gate() { @is_choosing = false }

pub fn look_under(is_under: Bool) {
  @is_under = is_under and game.is_over
  @refusal = none
}

internal fn reset() {
  @refusal = none
  @is_choosing = false
  @is_under = false
  @pointed_at = none
}
