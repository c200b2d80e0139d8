// The little mark beside a subject that says how many links it lies from the event.
import ../game
import ../rules/history { Ground }
import ../rules/reckoning
import ../rules/subjects { Subject }
import ../words/narration

pub view Mark(ground: Ground) {
  <b class="mark {ground.name}">{narration.distance(ground)}</b>
}

// What you've felt is in ink, and what follows from his talk is in pencil.
pub view Known(subject: Subject) {
  if reckoning.felt(game.walk, subject) is some(ground) {
    <Mark ground={ground}/>
  } else if not reckoning.heard_with(game.walk, subject).is_empty() {
    grounds = reckoning.possible_grounds(game.walk, subject)
    <b class="pencil {grounds[0].name}">{narration.span(grounds)}</b>
  }
}
