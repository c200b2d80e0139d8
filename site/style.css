@import "stet/look";

@palette { color: #e2b45f; gray: warm }

:root {
  --font-sans: "Iowan Old Style", "Palatino Linotype", Palatino, Georgia, "Liberation Serif", serif;
  --font-heading: var(--font-sans);
  --font-size: 17px;
  --peat: #1a1712;
  --cream: #f3ead3;
  --faded: #b5aa92;
  --lamp: #f0c674;
}

body { margin: 0; background: var(--peat); }

.game {
  display: grid;
  grid-template: minmax(0, 1fr) / minmax(0, 1fr) clamp(20rem, 30vw, 27rem);
  height: 100dvh;
  min-height: 34rem;
  color: var(--cream);
}

.stage { position: relative; overflow: hidden; container-type: size; }
.stage canvas { position: absolute; inset: 0; width: 100%; height: 100%; }
