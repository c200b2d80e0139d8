// Everything that has been said on the walk.
import browser
import ../rules/exchange { Exchange }
import ../state/game
import ../words/narration
import ../words/small_talk
import ../words/speech
import ./farewell { Farewell }
import ./marks { Mark }

pub view Conversation() {
  live is_new = game.walk.exchanges.is_empty()
  var is_too_tall = false
  live is_following = not (@is_new or game.is_over or @is_too_tall)

  task start_at_the_top {
    run while @is_new
    restart on game.walk.bog.number

    await next_draw()
    Window.scroll("talk", 0, 0)
  }

  // Following the talk to its end would hide the start of an exchange that doesn't fit. Only the
  // talk is scrolled, and never the page, so that the bog stays where it was.
  task show_the_first_line {
    run while not @is_new and not game.is_over
    restart on game.walk.exchanges.size, game.walk.bog.number

    await next_draw()
    top = top_of_tall_exchange()
    @is_too_tall = top is not none
    await next_draw()
    if top is some(offset) { Window.scroll("talk", 0, offset) }
  }

  <div
    id="talk"
    class="conversation"
    role="log"
    aria-label="The talk"
    tabindex="0"
    follow={if @is_following { some(game.walk.exchanges.size) } else { none }}
  >
    <div class="opening">
      <p>
        "There's one thing your uncle has never spoken of. The two of you have a bog to cross before dark."
      </p>
      <p>
        "Every tussock is a subject. The nearer it lies to that one thing, the less he'll say, and the more the ground will shake."
      </p>
      <p>
        "Build his trust on firm ground. Work out who, where and when. Then, at the far gate, name it or walk him kindly around it."
      </p>
      <p><strong>"Step onto a tussock with a pale label."</strong></p>
    </div>
    for i, exchange in game.walk.exchanges key i { <Said exchange={exchange}/> }
    if game.walk.parting is some(parting) { <Farewell parting={parting}/> }
  </div>
}

// How far down the talk the latest exchange's first line is, if that's out of sight from the end.
fn top_of_tall_exchange() -> Int? {
  talk = try document.query_selector("div#talk")
  line = try document.query_selector("#talk > :last-child > .you")
  below_edge = line.get_bounding_client_rect().top - talk.get_bounding_client_rect().top
  top = try (talk.scroll_top + below_edge).floor().to_int()
  if top < talk.scroll_height - talk.client_height { top } else { none }
}

view Said(exchange: Exchange) {
  <article class="exchange {exchange.ground.name}">
    if exchange.move == :silence {
      <p class="you">"You say nothing."</p>
      <p class="gesture">{narration.silence(exchange.ground)}</p>
    } else {
      <p class="you">"“{small_talk.question(exchange.subject)}”"</p>
      <p class="gesture">"{narration.tremor(exchange)} {narration.gesture(exchange)}"</p>
      <p class="him">"“{exchange.answer.map(speech.words).join(" ")}”"</p>
    }
    if exchange.confidence is some(fact) {
      <p class="confidence"><small>"Then, unasked:"</small><q>{speech.words(fact)}</q></p>
    }
    <p class="tally">
      <Mark ground={exchange.ground}/>
      <span>{narration.trust_change(exchange)}</span>
    </p>
    if exchange.move != :silence { <p class="clue">{narration.clue(exchange)}</p> }
  </article>
}
