// How to play. Its figures come from the rules, so they can't drift apart.
import widgets/dialog
import ../rules/history { Ground }
import ../rules/talk { trust_needed }
import ../rules/walk { daylight, most_follow_ups, silence_trust, trust_change }
import ./marks { Mark }

pub view Help(on.close) {
  <dialog.Dialog class="help dark" aria-labelledby="help-title" on.close={on.close()}>
    <header>
      <h2 id="help-title">"How to cross"</h2>
      <button class="ghost" on.click={on.close()}>"Close"</button>
    </header>
    <p>
      "One event is buried under this family. It touches a person, a place and a time, and small "
      "facts link other subjects to those. You have {daylight} steps to reach the gate, and each "
      "step raises a subject."
    </p>
    <ul class="grounds">
      for ground in Ground.all.reversed() {
        <li><Mark ground={ground}/><span>{effect(ground)}</span></li>
      }
    </ul>
    <p>
      <strong>"Listen for other subjects. "</strong>
      "He never lies. From 2 to 4 links he mentions two, and at least one of them is a link nearer. "
      "Whatever he mentions on firm ground is firm too. A dashed mark shows how many links a "
      "subject might be, and pointing at a tussock shows what he has tied it to. The notebook "
      "strikes out suspects that can't be at 1 link, though a careful player can sometimes rule out "
      "more."
    </p>
    <p class="following-up">
      <strong>"Follow up. "</strong>
      "After a step, you may ask after one of the two subjects in his answer, if you haven't "
      "raised it yet. You have {most_follow_ups} follow-ups, and they take no light. He answers as "
      "if you'd stepped there. It costs the same trust, but earns none until you do step there."
    </p>
    <p class="saying-nothing">
      <strong>"Say nothing. "</strong>
      "Once on each tussock at 1, 2 or 3 links, you may keep a silence, if you can spare a step of "
      "light. His trust rises by {silence_trust}, and if that's enough, he tells you what he was "
      "holding back there."
    </p>
    <p class="hunch">
      <strong>"Mark a hunch. "</strong>
      "When he says what it wasn't, he may speak to the trouble that you've marked in the "
      "notebook. Marking one costs nothing."
    </p>
    <p>
      <strong>"At the gate, "</strong>
      "name it or walk him around it. Either can be done well, and you needn't ever tread on it."
    </p>
  </dialog.Dialog>
}

fn effect(ground: Ground) -> Text {
  change = trust_change(ground, true)
  cost = if change > 0 {
    "Trust +{change}, once."
  } else if change < 0 {
    "Trust −{-change}, every time."
  } else {
    "Trust holds."
  }

  secret = confides(ground) else return cost
  "{cost} With a trust of {trust_needed(ground.links else 0)}, he {secret}."
}

table confides(ground: Ground) -> Str? {
  :raw            => "admits to part of it"
  :sore           => "shows the mark that it left"
  :tender         => "says what it wasn't"
  :faint or :firm => none
}
