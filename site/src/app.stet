import widgets/dialog
import widgets/tooltips
import ./game
import ./views/gate { GateDialog }
import ./views/panel { Panel }
import ./views/stage { Stage }

view Page() {
  <main class="game dark">
    <Stage/>
    <Panel/>
    if game.is_choosing { <GateDialog/> }
    <dialog.ConfirmDialog/>
    <tooltips.Tooltips/>
  </main>
}
