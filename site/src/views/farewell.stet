// How the walk turned out, and what you can do after it.
import ../rules/ending { Ending, Parting }
import ../state/game
import ../state/looking
import ../state/saving
import ../words/endings
import ../words/speech

pub view Farewell(parting: Parting) {
  <article id="farewell" class="exchange farewell" tabindex="-1">
    <p class="you">"“{endings.last_words(parting.choice)}”"</p>
    if parting.reply is some(reply) { <p class="him reply">"“{speech.words(reply)}”"</p> }
    <h2>{endings.title(parting.ending)}</h2>
    <p class="epilogue">{endings.epilogue(parting.ending)}</p>
    <p class="hint found">
      "Bog {game.walk.bog.number}. You've found {saving.endings_found} of the {Ending.all.size} endings."
    </p>
  </article>
}

// The panel's footer once the walk is over. Two of its buttons erase the walk without asking.
pub view AfterEnding() {
  if game.is_over {
    <footer class="onward ended">
      <button class="primary look" on.click={looking.look_under(not looking.is_under)}>
        if looking.is_under { "Come back up" } else { "Look under the bog" }
      </button>
      <button on.click={game.begin_next(:same_bog)}>"Walk it again"</button>
      <button on.click={game.begin_next(:another_bog)}>"Another bog"</button>
    </footer>
  }
}
