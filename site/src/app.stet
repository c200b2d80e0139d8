import ./views/conversation { Conversation, Gauges }
import ./views/stage { Stage }

view Page() {
  <main class="game dark">
    <Stage/>
    <aside class="panel">
      <header><h1>"Soft Ground " <em>"with Uncle"</em></h1></header>
      <Gauges/>
      <Conversation/>
    </aside>
  </main>
}
