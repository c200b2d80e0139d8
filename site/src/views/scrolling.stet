// The box that holds the talk. Where it's scrolled to is settled here, and nowhere else.
import browser
import ../rules/bog { BogNumber }
import ../state/game

// What you should be reading. The box is scrolled whenever this changes.
type Place = opening(bog: BogNumber) | latest(bog: BogNumber, exchanges: Int) | ending

live place: Place = if game.is_over {
  :ending
} else if game.has_moved() {
  :latest(game.walk.bog.number, game.walk.exchanges.size)
} else {
  :opening(game.walk.bog.number)
}

pub view TalkBox(children: view()) {
  // `follow` holds the box at its end, where the latest exchange is. That would hide the first line
  // of one that's taller than the box.
  var is_too_tall = false
  live followed = if @place is :latest(_, count) and not @is_too_tall { some(count) } else { none }

  task scroll_to_place {
    restart on @place

    // The new talk has to be on the page before it can be measured or scrolled to.
    await next_draw()
    match @place {
      :opening(_) => Window.scroll("talk", 0, 0)
      :latest(_, _) => {
        // Window.scroll waits until the page shows this flag, so `follow` has let go by then. Only
        // the talk is scrolled, and never the page, so that the bog stays where it was.
        top = top_of_tall_exchange()
        @is_too_tall = top is not none
        if top is some(offset) { Window.scroll("talk", 0, offset) }
      }
      :ending => Window.scroll_to("farewell")
    }
  }

  <div
    id="talk"
    class="conversation"
    role="log"
    aria-label="The talk"
    tabindex="0"
    follow={@followed}
  >
    children()
  </div>
}

// The ending takes the focus as it comes. This is outside TalkBox, which is made anew each time you
// turn back from the notebook, and the focus should then stay on the tab.
task focus_the_ending {
  restart on game.walk

  if game.is_over { Window.focus("farewell") }
}

// How far down the talk the latest exchange's first line is, if that's out of sight from the end.
fn top_of_tall_exchange() -> Int? {
  talk = try document.query_selector("div#talk")
  line = try document.query_selector("#talk > :last-child > .you")
  below_edge = line.get_bounding_client_rect().top - talk.get_bounding_client_rect().top
  top = try (talk.scroll_top + below_edge).floor().to_int()
  if top < talk.scroll_height - talk.client_height { top } else { none }
}
