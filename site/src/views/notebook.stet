// The notebook: your guess at what happened, and the clues that you have for it.
import ../rules/subjects { Kind, Trouble, of_kind }
import ../state/game
import ../words/narration
import ../words/speech
import ./marks { Known }

pub view Notebook() {
  <div class="notebook">
    <p class="hint">
      "It touches one person, one place and one time. Those three are 1 link away."
    </p>
    <GuessFields/>
    <Evidence/>
  </div>
}

pub view GuessFields() {
  <div class="guess">
    <Suspects kind={:person} question="Who?"/>
    <Suspects kind={:place} question="Where?"/>
    <Suspects kind={:time} question="When?"/>
    <fieldset>
      <legend>"What happened?"</legend>
      if not game.is_over {
        <p class="hint">"He may speak to the trouble that you've marked."</p>
      }
      for trouble in Trouble.all {
        <button
          aria-pressed={game.guess.trouble == trouble}
          disabled={game.is_over}
          on.click={game.suspect_trouble(trouble)}
        >
          if game.denied.has(trouble) { <s>{trouble.label}</s> } else { {trouble.label} }
        </button>
      }
    </fieldset>
  </div>
}

view Suspects(kind: Kind, question: Str) {
  <fieldset>
    <legend>{question}</legend>
    for subject in of_kind(kind) {
      <button
        aria-pressed={game.guess.has(subject)}
        disabled={game.is_over}
        on.click={game.suspect(subject)}
      >
        <span>
          if game.chart.is_suspect(subject) { {subject.label} } else { <s>{subject.label}</s> }
        </span>
        <Known subject={subject}/>
      </button>
    }
  </fieldset>
}

pub view Evidence() {
  <div class="evidence">
    <section class="leads">
      <h3>"Your best leads"</h3>
      if game.leads.is_empty() {
        <p class="hint">"None yet. Look for subjects at 2 links."</p>
      }
      for i, exchange in game.leads key i { <p>{narration.lead(exchange, game.chart)}</p> }
    </section>
    <section class="confided">
      <h3>"What he has let slip"</h3>
      if game.confided.is_empty() {
        <p class="hint">
          "Nothing yet. He only confides on soft ground, and only if he trusts you."
        </p>
      }
      for i, fact in game.confided key i { <p><q>{speech.words(fact)}</q></p> }
    </section>
  </div>
}
