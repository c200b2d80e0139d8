// His trust, the light and the follow-ups that you have left.
import ../rules/talk { most_trust }
import ../rules/walk { daylight, most_follow_ups }
import ../state/game
import ../words/narration

pub view Gauges() {
  <div class="gauges">
    <Gauge name="Trust" amount={game.walk.trust} most={most_trust}/>
    <Gauge name="Steps of light" amount={game.walk.light()} most={daylight}/>
    <Gauge name="Follow-ups" amount={game.walk.follow_ups_left()} most={most_follow_ups}/>
    if not game.is_over {
      <p class="hint openness">{narration.openness(game.walk.trust)}</p>
    }
  </div>
}

view Gauge(name: Str, amount: Int, most: Int) {
  <div class="gauge">
    <p>"{name} " <b>"{amount}"</b></p>
    <div class="pips" aria-hidden="true">
      for pip in 0..most { <i class.lit={pip < amount}></i> }
    </div>
  </div>
}
