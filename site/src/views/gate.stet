// The choice at the far gate, and how it turned out.
import widgets/dialog
import ../game
import ../rules/ending { Ending, Parting, warm_trust }
import ../rules/talk { trust_needed }
import ../words/endings
import ../words/speech
import ./notebook { Evidence, GuessFields }

pub view GateDialog() {
  <dialog.Dialog class="at-gate dark" aria-labelledby="gate-title" on.close={game.leave_gate()}>
    <header>
      <h2 id="gate-title">"He stops with his hand on the gate."</h2>
      <button class="ghost" on.click={game.leave_gate()}>"Not yet"</button>
    </header>
    <p class="hint">"Mark what you think is down there. His trust stands at {game.walk.trust}."</p>
    <GuessFields/>
    <Evidence/>
    <div class="choices">
      <div>
        <button class="primary" disabled={game.guess.whole() is none} on.click={game.name_it()}>
          "Name it"
        </button>
        <p class="hint">
          "Mark all four, and say it aloud. If you're right, and his trust is at least "
          "{trust_needed(0)}, he'll tell you everything."
        </p>
      </div>
      <div>
        <button class="primary" on.click={game.walk_around()}>"Walk him around it"</button>
        <p class="hint">
          "Say nothing. It's a kindness if his trust is at least {warm_trust}, and more so if "
          "you've marked who, where and when."
        </p>
      </div>
    </div>
  </dialog.Dialog>
}

pub view Farewell(parting: Parting) {
  // The ending is read from its first line, though the talk has been following its last.
  task come_into_view {
    await next_draw()
    Window.scroll_to("farewell")
  }

  <article id="farewell" class="exchange farewell" tabindex="-1">
    <p class="you">"“{endings.last_words(parting.choice)}”"</p>
    if parting.reply is some(reply) { <p class="him reply">"“{speech.words(reply)}”"</p> }
    <h2>{endings.title(parting.ending)}</h2>
    <p class="epilogue">{endings.epilogue(parting.ending)}</p>
    <p class="hint found">
      "Bog {game.walk.bog.number}. You've found {game.endings_found} of the {Ending.all.size} endings."
    </p>
  </article>
}

// What there is to do next, apart from taking a step.
pub view Onward() {
  if game.is_over {
    <footer class="onward ended">
      <button class="primary look" on.click={game.look_under(not game.is_under)}>
        if game.is_under { "Come back up" } else { "Look under the bog" }
      </button>
      <button on.click={game.begin_again()}>"Walk it again"</button>
      <button on.click={game.begin_another()}>"Another bog"</button>
    </footer>
  } else if game.walk.is_at_gate() {
    <footer class="onward last-row">
      <p class="hint">
        if game.walk.light() == 0 { "The light has gone." } else { "There's light to linger by." }
      </p>
      <button class="primary" on.click={game.go_to_gate()}>"Go to the gate"</button>
    </footer>
  }
}
