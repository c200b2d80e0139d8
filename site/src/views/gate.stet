// The way to the far gate, and the choice that you make there.
import widgets/dialog
import ../rules/ending { warm_trust }
import ../rules/talk { trust_needed }
import ../state/game
import ../state/looking
import ./notebook { Evidence, GuessFields }

// The panel's footer while you're in the last row.
pub view WayToGate() {
  if game.walk.is_at_gate() and not game.is_over {
    <footer class="onward last-row">
      <p class="hint">
        if game.walk.light() == 0 { "The light has gone." } else { "There's light to linger by." }
      </p>
      <button class="primary" on.click={looking.go_to_gate()}>"Go to the gate"</button>
    </footer>
  }
}

pub view GateDialog() {
  <dialog.Dialog class="at-gate dark" aria-labelledby="gate-title" on.close={looking.leave_gate()}>
    <header>
      <h2 id="gate-title">"He stops with his hand on the gate."</h2>
      <button class="ghost" on.click={looking.leave_gate()}>"Not yet"</button>
    </header>
    <p class="hint">"Mark what you think is down there. His trust stands at {game.walk.trust}."</p>
    <GuessFields/>
    <Evidence/>
    <div class="choices">
      <div>
        <button class="primary" disabled={game.guess.whole() is none} on.click={game.name_it()}>
          "Name it"
        </button>
        <p class="hint">
          "Mark all four, and say it aloud. If you're right, and his trust is at least "
          "{trust_needed(0)}, he'll tell you everything."
        </p>
      </div>
      <div>
        <button class="primary" on.click={game.walk_around()}>"Walk him around it"</button>
        <p class="hint">
          "Say nothing. It's a kindness if his trust is at least {warm_trust}, and more so if "
          "you've marked who, where and when."
        </p>
      </div>
    </div>
  </dialog.Dialog>
}
