// The little mark beside a subject that says how many links it lies from the event.
import ../rules/history { Ground }
import ../rules/reckoning
import ../rules/subjects { Subject }
import ../state/game
import ../words/narration

pub view Mark(ground: Ground) {
  (number, unit) = narration.distance(ground).cut(' ')

  <b class="mark {ground.name}">
    {number}
    if unit is some(word) { <span class="unit">" {word}"</span> }
  </b>
}

// What you've felt is in ink, and what follows from his talk is in pencil. A subject that might yet
// be either firm or soft has no mark.
pub view Known(subject: Subject) {
  grounds = game.chart.grounds(subject)

  if reckoning.felt(game.walk, subject) is some(ground) {
    <Mark ground={ground}/>
  } else if grounds == [:firm] or not grounds.has(:firm) {
    <b class="pencil {grounds[0].name}">{narration.span(grounds)}</b>
  }
}
