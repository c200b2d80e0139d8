// The bog: its picture, and a button over each tussock.
import ../game
import ../picture/places
import ../rules/bog { Spot, all_spots }
import ../rules/reckoning { felt }
import ../words/narration
import ./canvas { Canvas }

pub view Stage() {
  <section class="stage" aria-label="The bog">
    <Canvas/>
    for spot in all_spots { <Tussock spot={spot}/> }
    <p class="refusal" role="status">
      if game.refusal is some(reach) { <span>{narration.refusal(reach)}</span> }
    </p>
  </section>
}

view Tussock(spot: Spot) {
  live subject = game.walk.bog.layout[spot]
  live reach = game.walk.reach(spot)
  live place = places.tussock(spot)

  <button
    class="plain tussock {@reach.name}"
    style.left="{@place.x * 100.0}%"
    style.top="{@place.y * 100.0}%"
    aria-label={@subject.label}
    tabindex={if @reach == :open { 0 } else { -1 }}
    on.click={game.step(spot)}
  >
    <span class="tag">
      {@subject.label}
      if felt(game.walk, @subject) is some(ground) {
        <b class="mark {ground.name}">{narration.distance(ground)}</b>
      }
    </span>
  </button>
}
