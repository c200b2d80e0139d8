// The buttons for the two moves that leave you on the same tussock: a follow-up and a silence.
import ../state/game

// A button goes once it's pressed, so it hands the focus to the talk.
pub view Asides() {
  live subjects = game.walk.follow_ups()

  if not @subjects.is_empty() or game.walk.can_keep_silence() {
    <div class="asides" role="group" aria-label="Without taking a step">
      for subject in @subjects {
        <button
          on.click={
            Window.focus("talk")
            game.make_move(:follow_up(subject))
          }
        >
          "Ask after {subject.label}"
        </button>
      }
      if game.walk.can_keep_silence() {
        <button
          class="silence"
          on.click={
            Window.focus("talk")
            game.make_move(:silence)
          }
        >
          "Say nothing"
        </button>
      }
    </div>
  }
}
