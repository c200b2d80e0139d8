// The bog: its picture, and a button over each tussock.
import ../picture/brush { Point }
import ../picture/cutting
import ../picture/places
import ../rules/bog { Spot, all_spots }
import ../state/game
import ../state/looking
import ../words/endings
import ../words/narration
import ./canvas { Canvas }
import ./marks { Known, Mark }

pub view Stage() {
  live buried = cutting.lay_out(game.walk.bog.history)

  <section
    class="stage"
    class.over={game.is_over}
    class.under={looking.is_under}
    aria-label="The bog"
  >
    <Canvas/>
    <div id="picture" class="picture">
      for spot in all_spots {
        place = if looking.is_under {
          @buried[Int(game.walk.bog.layout[spot])]
        } else {
          places.tussock(spot)
        }
        <Tussock spot={spot} place={place}/>
      }
      if looking.is_under {
        <p class="legend">
          "Point at a subject to follow its chain. The filled knots are the ones you raised."
        </p>
        <p class="truth">{endings.summary(game.walk.bog.history.event)}</p>
      }
      if not game.is_over { <Gate/> }
    </div>
    <p class="refusal" role="status">
      if looking.refusal is some(reach) { <span>{narration.refusal(reach)}</span> }
    </p>
  </section>
}

view Gate() {
  <button
    class="plain gate"
    class.open={game.walk.is_at_gate()}
    style.left="{places.gate.x * 100.0}%"
    style.top="{places.gate.y * 100.0}%"
    tabindex={if game.walk.is_at_gate() { 0 } else { -1 }}
    on.click={looking.go_to_gate()}
  >
    <span class="tag">"the gate"</span>
  </button>
}

view Tussock(spot: Spot, place: Point) {
  live subject = game.walk.bog.layout[spot]
  live reach = game.walk.reach(spot)

  <button
    class="plain tussock {@reach.name}"
    class.tied={looking.tied_to_view.has(@subject)}
    style.left="{place.x * 100.0}%"
    style.top="{place.y * 100.0}%"
    aria-label={@subject.label}
    aria-describedby="tag-{spot}"
    tabindex={if @reach == :open or looking.is_under { 0 } else { -1 }}
    on.click={
      if looking.is_under { looking.point_at(@subject) } else { game.make_move(:step(spot)) }
    }
    on.pointerenter={looking.point_at(@subject)}
    on.pointerleave={looking.point_at(none)}
    on.focus={looking.point_at(@subject)}
    on.blur={looking.point_at(none)}
  >
    <span class="tag" id="tag-{spot}">
      <span class="name">{@subject.label}</span>
      if looking.is_under {
        <span class="sr-only"><Mark ground={game.walk.bog.history.ground(@subject)}/></span>
      } else {
        <Known subject={@subject}/>
      }
    </span>
  </button>
}
