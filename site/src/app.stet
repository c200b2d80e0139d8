import ./views/canvas { Canvas }

view Page() {
  <main class="game dark">
    <section class="stage"><Canvas/></section>
  </main>
}
