import widgets/dialog
import widgets/tooltips
import ./game
import ./rules/shelf { Shelf }
import ./views/gate { GateDialog, Onward }
import ./views/panel { Panel }
import ./views/stage { Stage }
import ./views/toolbar

// No move is saved without first seeing that the walk hasn't changed in another tab.
claim before game.save() { game.had_to_catch_up() returned false }

// Only New bog and the buttons after an ending can erase a walk.
claim never uses Shelf.forget except [Shelf.keep, game.begin_another]
claim never uses game.begin_another except [toolbar.give_up_walk, Onward]
claim never uses game.begin_again except [Onward]

// New bog only erases a walk that you've made a move in if you agree.
claim before toolbar.give_up_walk() {
  game.has_moved() returned false or dialog.confirm returned true
}

view Page() {
  <main class="game dark">
    <Stage/>
    <Panel/>
    if game.is_choosing { <GateDialog/> }
    <dialog.ConfirmDialog/>
    <tooltips.Tooltips/>
  </main>
}
