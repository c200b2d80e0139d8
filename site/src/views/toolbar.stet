// The page's title, and the buttons beside it.
import icons { Icon }
import widgets/dialog
import ../sound
import ../state/game
import ./help { Help }

pub view Toolbar() {
  var shows_help = false

  <header>
    <h1>"Soft Ground " <em>"with Uncle"</em></h1>
    <Tool label="How to cross" icon={icons.circle_question_mark} on.press={@shows_help = true}/>
    <Tool
      label={if sound.is_on { "Turn the sound off" } else { "Turn the sound on" }}
      icon={if sound.is_on { icons.volume_2 } else { icons.volume_x }}
      on.press={sound.toggle()}
    />
    <Tool label="New bog" icon={icons.rotate_ccw} on.press={ask_for_new_bog()}/>
  </header>
  if @shows_help { <Help on.close={@shows_help = false}/> }
}

view Tool(label: Str, icon: icons.Drawing, on.press) {
  <button class="ghost icon" aria-label={label} data-tip={label} on.click={on.press()}>
    <Icon name={icon}/>
  </button>
}

action ask_for_new_bog() {
  skip if running

  if not game.has_moved() or await is_sure() { game.begin_another() }
}

fn is_sure() -> Bool {
  if game.is_over {
    detail = "Its talk and its ending will go, and you'll set out with another family's history."
    await dialog.confirm(
      "Erase this finished walk?",
      detail,
      accept: "Erase it",
      decline: "Keep it",
    )
  } else {
    detail = "You'll set out again with another family's history."
    await dialog.confirm("Give up this walk?", detail, accept: "Give it up", decline: "Walk on")
  }
}
