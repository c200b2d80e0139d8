/* The parts of the page come first, spaced for a small window. The four layouts follow them. */
@import "stet/look";

@palette { color: #e2b45f; gray: warm }

:root {
  --font-sans: "Iowan Old Style", "Palatino Linotype", Palatino, Georgia, "Liberation Serif", serif;
  --font-heading: var(--font-sans);
  --font-size: 15px;
  --peat: #1a1712;
  --cream: #f3ead3;
  --faded: #b5aa92;
  --lamp: #f0c674;
  --gutter: 0.9rem; /* at each side of the panel */
}

body { margin: 0; background: var(--peat); }

/* The stage and the panel are side by side, unless a layout puts one under the other. */
.game {
  display: grid;
  grid-template: minmax(0, 1fr) / minmax(0, 1fr) var(--panel-width);
  height: 100dvh;
  color: var(--cream);
}

.stage { position: relative; overflow: hidden; }
.stage canvas { position: absolute; inset: 0; width: 100%; height: 100%; }

/* The canvas and the buttons both lay the bog out in this box. */
.picture { position: absolute; inset: auto 0 0; height: 100%; container-type: size; }

/* Each kind of ground has one color, here and on the canvas. */
.raw { --ground: #ff7a66; }
.sore { --ground: #ffa94d; }
.tender { --ground: #f3dc72; }
.faint { --ground: #b4cdf5; }
.firm { --ground: #a5dc8f; }

.mark, .pencil {
  padding: 0 0.45em;
  border-radius: 1em;
  font: 700 0.8em / 1.45 system-ui, sans-serif;
  white-space: nowrap;
}

.mark { background: var(--ground); color: var(--peat); }

.pencil {
  border: 1px dashed;
  background: var(--peat);
  color: var(--ground);
  font-weight: 400;
  line-height: 1.3;
}

/* The stage. A tussock's button covers its mound, and its tag hangs in front. Every tag has to lie
   above every button, so a tussock is placed by margins, and has no translate or z-index. */
button.tussock, button.gate {
  position: absolute;
  display: block;
  width: 17.5cqw;
  height: 8cqh;
  min-height: 0;
  margin: -3.6cqh 0 0 -8.75cqw;
  padding: 0;
  background: none;
  outline: none;
  cursor: default;
}

.tag {
  position: absolute;
  z-index: 1;
  top: 60%;
  left: 50%;
  translate: -50% 0;
  display: flex;
  flex-wrap: wrap;
  align-items: center;
  justify-content: center;
  column-gap: 0.4em;
  width: max-content;
  max-width: 18cqw;
  padding: 0.12em 0.55em;
  border-radius: 0.75em;
  background: rgb(16 20 20 / 0.66);
  color: #e6e0cd;
  font-size: clamp(11px, min(1.65cqw, 2.1cqh), 19px);
  line-height: 1.2;
  text-align: center;
  white-space: normal;
  transition: background-color 0.3s, color 0.3s, scale 0.15s;
}

button.gate { width: 10cqw; margin: -8cqh 0 0 -5cqw; }
.gate .tag { top: 0; }
button.tussock.open, button.gate.open { cursor: pointer; }

.open .tag {
  z-index: 2;
  background: var(--cream);
  color: var(--peat);
  box-shadow: 0 2px 10px rgb(0 0 0 / 0.45);
}

.open:hover .tag { scale: 1.08; background: #fffaf0; }
.underfoot .tag { background: var(--peat); box-shadow: 0 0 0 1px var(--lamp); }
.tied .tag { box-shadow: 0 0 0 1.5px #fff3d0, 0 0 14px 2px rgb(255 230 170 / 0.6); }
.stage :focus-visible .tag { outline: 3px solid var(--lamp); outline-offset: 2px; }

/* Once the walk is over, the tags step back from the picture. */
.over .tag { opacity: 0.3; transition: opacity 1.2s; }
.over .tied .tag, .over :hover > .tag, .under .tag { opacity: 1; }

.under button.tussock { margin-top: -2.8cqh; }
.under .tag { top: 48%; background: #140f0b; }

.legend {
  position: absolute;
  inset: 1.5cqh 3rem auto;
  margin: 0;
  color: var(--faded);
  font-size: clamp(12px, 1.7cqw, 17px);
  line-height: 1.2;
  text-align: center;
}

.truth {
  position: absolute;
  inset: auto 0.5rem 0;
  min-height: 8%;
  margin: 0;
  color: #ffe3c2;
  font-size: clamp(13px, 2.3cqw, 22px);
  font-style: italic;
  line-height: 1.2;
  text-align: center;
}

.refusal {
  position: absolute;
  inset: 0.8rem 1rem auto;
  margin: 0;
  text-align: center;
  pointer-events: none;
}

.refusal span {
  display: inline-block;
  padding: 0.35em 1em;
  border-radius: 1em;
  background: var(--peat);
}

/* The panel beside the stage. */
.panel {
  display: flex;
  flex-direction: column;
  min-height: 0;
  border-left: 1px solid #000;
  background: var(--peat);
}

.panel p { margin: 0; }
.panel > header { display: flex; align-items: center; }
.panel h1 { margin: 0 auto 0 0; font-size: 1.15rem; font-weight: 600; line-height: 1.15; }
.panel h1 em { color: var(--lamp); font-weight: 400; white-space: nowrap; }

.gauges {
  display: grid;
  grid-template-columns: 1fr auto auto;
  gap: 0.35rem 0.9rem;
  padding: 0 var(--gutter);
}

.openness { grid-column: 1 / -1; font-style: italic; }
.gauge { --lit: #a5dc8f; }
.gauge + .gauge { --lit: var(--lamp); }
.gauge:nth-child(3) { --lit: var(--cream); }
.gauge p { display: flex; justify-content: space-between; color: var(--faded); font-size: 0.9rem; }
.gauge b { min-width: 1.4em; color: var(--cream); text-align: right; }
.pips { display: flex; gap: 2px; margin-top: 0.2rem; }

.pips i {
  flex: 1;
  height: 7px;
  border-radius: 2px;
  background: #393327;
  transition: background-color 0.8s;
}

.pips .lit { background: var(--lit); }

.panel [role=tablist] { flex: none; padding-inline: var(--gutter); }

.panel [role=tabpanel] {
  display: grid;
  flex: 1;
  grid-template: minmax(0, 1fr) / minmax(0, 1fr);
  min-height: 0;
  margin: 0;
  padding: 0;
}

.conversation, .notebook { padding: 0.5rem var(--gutter); overflow-y: auto; line-height: 1.45; }
.opening { display: grid; gap: 0.7rem; color: var(--faded); }
.opening p:first-child { color: var(--cream); font-size: 1.15rem; }
.opening strong { color: var(--lamp); font-weight: 400; }

.exchange {
  display: grid;
  gap: 0.15rem;
  margin-top: 0.7rem;
  padding-top: 0.7rem;
  border-top: 1px solid #332e23;
}

.exchange:not(:last-child) { opacity: 0.72; }
.you { color: var(--lamp); }
.gesture { color: var(--faded); font-size: 0.9rem; font-style: italic; }
.him { font-size: 1rem; }

.confidence {
  padding: 0.45rem 0.8rem;
  border-radius: 0.4rem;
  background: #33241f;
  color: #ffd9c7;
  font-style: italic;
}

.confidence small { display: block; color: #d0a592; font-style: normal; }
.tally { display: flex; align-items: center; gap: 0.7rem; color: var(--faded); font-size: 0.9rem; }

.clue, .hint { color: var(--faded); font-size: 0.9rem; }

/* A silence keeps its own column, so that a second press never lands on another move. */
.asides {
  display: grid;
  grid-template-columns: 1fr 1fr 4.4rem;
  gap: 0.4rem;
  padding: 0.3rem var(--gutter);
  border-top: 1px solid #332e23;
}

.asides button {
  height: auto;
  min-height: 44px;
  padding: 0.1rem 0.4rem;
  border: 1px solid #5a4f38;
  background: #26211a;
  color: var(--lamp);
  font-size: 0.88rem;
  font-weight: 400;
  line-height: 1.15;
  white-space: normal;
}

.asides button:hover { border-color: var(--lamp); }
.asides .silence { grid-column: 3; }

/* The notebook. */
.guess { display: grid; gap: 0.7rem; margin-block: 0.7rem; }

.guess fieldset {
  display: grid;
  grid-template-columns: repeat(auto-fill, minmax(9.6rem, 1fr));
  align-content: start;
  gap: 4px;
  margin: 0;
  padding: 0;
  border: 0;
}

.guess legend, .evidence h3 {
  margin: 0 0 0.2rem;
  padding: 0;
  color: var(--lamp);
  font-size: 1rem;
  font-weight: 400;
}

.guess button {
  justify-content: space-between;
  gap: 0.2rem;
  height: auto;
  min-height: 1.9rem;
  padding: 0 0.45rem;
  border: 1px solid #3b3528;
  background: #26211a;
  color: var(--cream);
  font-size: 0.88rem;
  font-weight: 400;
}

.guess button:hover { border-color: var(--faded); }
.guess button[aria-pressed=true] { background: var(--cream); color: var(--peat); }
.guess .hint { grid-column: 1 / -1; }
.guess s { opacity: 0.6; }
.evidence { display: grid; gap: 0.7rem 1.4rem; font-size: 0.95rem; line-height: 1.35; }
.evidence p + p { margin-top: 0.3rem; }
.confided q { color: #ffd9c7; font-style: italic; }

/* The gate, and the ending. */
.onward {
  display: flex;
  flex-wrap: wrap;
  align-items: center;
  gap: 0.5rem;
  padding: 0.5rem var(--gutter);
  border-top: 1px solid #332e23;
}

.onward > * { flex: 1 1 auto; }
.onward button { padding-inline: 0.5rem; }

/* After an ending the buttons' places don't depend on their words, so that a second press on the
   one that changes never lands on one that erases the walk. */
.onward.ended {
  display: grid;
  grid-template-columns: 1.4fr 1fr 1fr;
  gap: 0.4rem;
  padding-block: 0.3rem;
}

.ended button {
  min-width: 0;
  height: 44px;
  padding: 0 0.2rem;
  line-height: 1.15;
  white-space: normal;
}

dialog { background: var(--peat); color: var(--cream); }
dialog.at-gate { width: min(46rem, 100vw - 1rem); max-width: none; padding: 1rem; }
dialog::backdrop { background: rgb(8 10 20 / 0.55); }

dialog header {
  display: flex;
  flex-wrap: nowrap;
  margin: 0;
  align-items: center;
  justify-content: space-between;
  gap: 1rem;
}

dialog h2, dialog p { margin: 0; }

.at-gate .guess, .at-gate .evidence {
  grid-template-columns: repeat(auto-fit, minmax(min(19.6rem, 100%), 1fr));
  gap: 0.7rem 1.4rem;
  margin-block: 0.9rem;
}

.choices {
  display: grid;
  grid-template-columns: 1fr 1fr;
  gap: 0.8rem;
  padding-top: 1rem;
  border-top: 1px solid #332e23;
}

.choices button { width: 100%; margin-bottom: 0.4rem; white-space: normal; }

.farewell h2 {
  margin: 0.8rem 0 0;
  color: var(--lamp);
  font-size: 1.5rem;
  font-style: italic;
  font-weight: 400;
}

.farewell { outline: none; }
.epilogue { color: #d9cfb6; }

/* The help. */
dialog.help { width: min(38rem, 100vw - 1rem); max-width: none; padding: 1rem; }
dialog.help > p { margin-top: 0.8rem; }
.help strong { color: var(--lamp); font-weight: 400; }
.grounds { display: grid; gap: 0.35rem; margin: 0.9rem 0; padding: 0; }

.grounds li {
  display: grid;
  grid-template-columns: 4.2rem 1fr;
  align-items: baseline;
  gap: 0.7rem;
  margin: 0;
}

.grounds .mark { text-align: center; }

/* The layouts. A window gets just one of these four, and no block below overrides another.

   Layout     Window, in pixels                     The panel is
   Wide       landscape, 640 up by 578 up           beside the bog, with more space
   Sideways   landscape, 640 up by 577 or less      beside the bog
   Stacked    portrait and 656 or more tall,        under the bog
              or landscape and under 640 wide
   Short      portrait and 655 or less tall         under the bog, which loses some sky

   A rem is 16 pixels in all of them. A window that's less than a layout's min-height scrolls. */

/* Wide. 640 pixels is the narrowest panel, and as much again for the bog. `revert-layer` gives back
   the sizes of Stet's look. */
@media (orientation: landscape) and (width > 639px) and (height > 577px) {
  :root { --font-size: 17px; --gutter: 1.4rem; }
  .game { --panel-width: clamp(20rem, 30vw, 27rem); min-height: 34rem; }
  .panel > header { padding: 1rem 0.8rem 0.4rem var(--gutter); }
  .panel h1 { font-size: 1.35rem; }
  .gauges { padding-block: 0.3rem; }
  .conversation, .notebook { padding-block: 1rem; }
  .exchange { gap: 0.35rem; margin-top: 1.1rem; padding-top: 1.1rem; }
  .him { font-size: 1.08rem; }
  .asides { padding-block: 0.6rem; }
  .onward, .onward.ended { gap: 0.5rem; padding-block: 0.7rem; }
  .onward.ended { grid-template-columns: 1fr 1fr; }
  .ended .look { grid-column: 1 / -1; }
  .choices { gap: 1.4rem; }
  dialog.at-gate, dialog.help { padding: revert-layer; }

  .onward button {
    min-width: revert-layer;
    height: revert-layer;
    padding: revert-layer;
    line-height: revert-layer;
    white-space: revert-layer;
  }
}

/* Sideways. It has no min-height, so the whole bog fits the window, however low that is. */
@media (orientation: landscape) and (width > 639px) and (height <= 577px) {
  .game { --panel-width: clamp(18.5rem, 40vw, 27rem); }
  .panel > header { padding: 0.2rem 0.4rem 0 var(--gutter); }
}

/* Stacked. The bog's 60% of 41rem, which is 656 pixels, is the least that its labels need. */
@media (orientation: portrait) and (height > 655px), (orientation: landscape) and (width <= 639px) {
  .game { --least-stage: 0; min-height: 41rem; }
  .panel > header { padding: 0.3rem 0.4rem 1rem var(--gutter); }
  .gauges { padding-top: 0.5rem; }
  .refusal { top: 2.8rem; } /* below the title */
}

/* Short. The picture stays as tall as Stacked's least, so that the labels keep their size and
   spacing, and the stage cuts off the top of its sky. With the panel that makes 552 pixels, which
   fits a 553-pixel phone. */
@media (orientation: portrait) and (height <= 655px) {
  .game {
    --least-picture: 24.5rem; /* about 60% of 41rem */
    --spare-sky: 2.5rem; /* as much as leaves the gate's label clear of the title */
    --least-stage: calc(var(--least-picture) - var(--spare-sky));
    --least-panel: 12.5rem; /* the gauges, the tabs, three lines of talk and a row of buttons */
    min-height: calc(var(--least-stage) + var(--least-panel));
  }

  .stage:not(.over) .picture { min-height: var(--least-picture); }
  .panel > header { padding: 0 0.4rem 1rem var(--gutter); }
  .panel h1 { font-size: 1rem; }
  .gauges { column-gap: 0.6rem; padding-top: 0.3rem; line-height: 1.2; white-space: nowrap; }
  .panel [role=tab] { height: 2.5rem; min-height: 0; }
  .asides { padding-block: 0.2rem; }

  /* With the sky gone, the note goes between the gate's label and the last row. */
  .refusal {
    --picture-top: calc(100% - var(--least-picture));
    --gate-label-foot: 6rem; /* down the picture, given `gate` in picture/places.stet */
    inset: calc(var(--picture-top) + var(--gate-label-foot)) 0.3rem auto;
    font-size: 0.85rem;
    line-height: 1.1;
  }

  .refusal span { padding-block: 0.2em; }
}

/* Stacked and Short both put the panel under the bog. */
@media (orientation: portrait), (width <= 639px) {
  .game {
    --stage-row: minmax(var(--least-stage), 60fr);
    --panel-row: minmax(0, 40fr);
    grid-template: var(--stage-row) var(--panel-row) / minmax(0, 1fr);
  }

  /* The ending gets the larger share, and that leaves the bog too small for its labels. */
  .game:has(.over:not(.under)) { --stage-row: minmax(0, 40fr); --panel-row: minmax(0, 60fr); }
  .over:not(.under) .tussock { display: none; }

  .panel { border-left: 0; }
  .legend, .openness { display: none; }

  /* The title and its buttons move up into the sky. Only the buttons take a touch. */
  .panel > header {
    position: absolute;
    inset: 0 0 auto;
    background: linear-gradient(rgb(10 14 26 / 0.75), transparent);
    pointer-events: none;
  }

  .panel > header button { color: var(--cream); pointer-events: auto; }

  /* Under the bog there's no sky, so the picture moves down to keep its knots from those buttons. */
  .stage.under { margin-top: 1.75rem; }
}

/* In Short, and in an upright Stacked up to 760 pixels tall, the panel has no room for two rows of
   buttons. So the way to the gate goes beside the tabs. */
@media (orientation: portrait) and (height <= 760px) {
  .panel { display: grid; grid-template: auto auto minmax(0, 1fr) / minmax(0, 1fr); }
  .panel [role=tablist], .onward.last-row { grid-area: 2 / 1; }
  .onward.last-row { justify-self: end; z-index: 1; padding-block: 0; border: 0; }
  .last-row .hint { display: none; }
  .last-row button { height: 2rem; min-height: 0; }
}

/* In any layout, a mark on a narrow stage sits on its own mound, between the rings, and is cut down
   to its number. The walkers stand there too, so the tussock underfoot goes without. */
@container (max-width: 760px) {
  .tag { padding-inline: 0.35em; line-height: 1.05; }

  .tag > b {
    position: absolute;
    bottom: calc(100% - 0.5px);
    left: 50%;
    translate: -50% 0;
    min-width: 1.3em;
    padding-inline: 0.2em;
    line-height: 1.15;
  }

  /* The word "links" takes no room, but a screen reader still reads it. display: none would hide it
     from both. */
  .tag .unit { font-size: 0; }
  .underfoot .tag > b { display: none; }
}

/* Things fade in and move only for those who haven't asked for less motion. */
@media (prefers-reduced-motion: no-preference) {
  button.tussock { transition: left 1.2s ease-in-out, top 1.2s ease-in-out; }
  .legend, .truth { animation: appear 0.8s 1.1s backwards; }
  .exchange > :not(.you) { animation: appear 0.6s 0.4s backwards; }
  .exchange > .confidence { animation-delay: 1.3s; }
}

@keyframes appear { from { opacity: 0; } }
