import widgets/dialog
import widgets/tooltips
import ./rules/shelf { Shelf }
import ./state/game
import ./state/looking
import ./state/other_tabs
import ./state/saving
import ./views/farewell { AfterEnding }
import ./views/gate { GateDialog }
import ./views/panel { Panel }
import ./views/stage { Stage }
import ./views/toolbar

// No move is saved without first seeing that the walk hasn't changed in another tab.
claim before saving.keep(_) { other_tabs.had_to_catch_up() returned false }

// Only New bog and the buttons after an ending can erase a walk.
claim never uses Shelf.forget except [Shelf.keep, game.begin_another, game.begin_next]
claim never uses game.begin_another except [toolbar.ask_for_new_bog]
claim never uses game.begin_next except [AfterEnding]

// New bog only erases a walk that you've made a move in if you agree.
claim before game.begin_another() {
  game.has_moved() returned false or dialog.confirm returned true
}

view Page() {
  <main class="game dark">
    <Stage/>
    <Panel/>
    if looking.is_choosing { <GateDialog/> }
    <dialog.ConfirmDialog/>
    <tooltips.Tooltips/>
  </main>
}
