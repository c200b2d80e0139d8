import ./views/panel { Panel }
import ./views/stage { Stage }

view Page() {
  <main class="game dark">
    <Stage/>
    <Panel/>
  </main>
}
