// Everything that has been said on the walk.
import ../rules/exchange { Exchange }
import ../state/game
import ../words/narration
import ../words/small_talk
import ../words/speech
import ./farewell { Farewell }
import ./marks { Mark }
import ./scrolling { TalkBox }

pub view Conversation() {
  <TalkBox>
    <div class="opening">
      <p>
        "There's one thing your uncle has never spoken of. The two of you have a bog to cross before dark."
      </p>
      <p>
        "Every tussock is a subject. The nearer it lies to that one thing, the less he'll say, and the more the ground will shake."
      </p>
      <p>
        "Build his trust on firm ground. Work out who, where and when. Then, at the far gate, name it or walk him kindly around it."
      </p>
      <p><strong>"Step onto a tussock with a pale label."</strong></p>
    </div>
    for i, exchange in game.walk.exchanges key i { <Said exchange={exchange}/> }
    if game.walk.parting is some(parting) { <Farewell parting={parting}/> }
  </TalkBox>
}

view Said(exchange: Exchange) {
  <article class="exchange {exchange.ground.name}">
    if exchange.move == :silence {
      <p class="you">"You say nothing."</p>
      <p class="gesture">{narration.silence(exchange.ground)}</p>
    } else {
      <p class="you">"“{small_talk.question(exchange.subject)}”"</p>
      <p class="gesture">"{narration.tremor(exchange)} {narration.gesture(exchange)}"</p>
      <p class="him">"“{exchange.answer.map(speech.words).join(" ")}”"</p>
    }
    if exchange.confidence is some(fact) {
      <p class="confidence"><small>"Then, unasked:"</small><q>{speech.words(fact)}</q></p>
    }
    <p class="tally">
      <Mark ground={exchange.ground}/>
      <span>{narration.trust_change(exchange)}</span>
    </p>
    if exchange.move != :silence { <p class="clue">{narration.clue(exchange)}</p> }
  </article>
}
