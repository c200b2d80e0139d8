import widgets/dialog
import widgets/tooltips
import ./game
import ./views/gate { GateDialog }
import ./views/panel { Panel }
import ./views/stage { Stage }

// No move is saved without first seeing that the walk hasn't changed in another tab.
claim before game.save() { game.had_to_catch_up() returned false }

view Page() {
  <main class="game dark">
    <Stage/>
    <Panel/>
    if game.is_choosing { <GateDialog/> }
    <dialog.ConfirmDialog/>
    <tooltips.Tooltips/>
  </main>
}
