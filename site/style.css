@import "stet/look";

@palette { color: #3fc9c0 }

:root {
  --abyss: #06101c;
  --deep: #0b1b2b;
  --line: #1d384c;
  --foam: #e2f4f3;
  --mist: #93b2c0;
  --shore: #bef5f0;
  --gold: #ffd678;
  --font-size: 15px;
  --radius: 10px;
  --font-heading: "Iowan Old Style", "Palatino Linotype", Palatino, Georgia, serif;
}

/* The look's own colors, for buttons and dialogs. */
.dark {
  --background: #0b1b2b;
  --card: #0f2436;
  --popover: #0d2032;
  --muted: #122a3e;
  --secondary: #16334a;
  --accent: #1d405b;
  --border: #1d384c;
  --muted-foreground: #a3bfcb;
}

html,
body {
  background: var(--abyss);
}

.game {
  display: grid;
  grid-template-columns: minmax(0, 1fr) clamp(19rem, 28vw, 22rem);
  height: 100dvh;
  color: var(--foam);
  background: var(--abyss);
}

/* The picture */

.sea {
  display: grid;
  grid-template-rows: minmax(0, 1fr) auto;
  min-height: 0;
}

.stage {
  position: relative;
  overflow: hidden;
}

.stage canvas {
  position: absolute;
  inset: 0;
  width: 100%;
  height: 100%;
}

#water {
  cursor: move;
  touch-action: none;
  user-select: none;
}

#water.over-eel {
  cursor: grab;
}

#water.held {
  cursor: grabbing;
}

#water.drawing {
  cursor: crosshair;
}

/* It keeps one height, so that the lake doesn't jump when the words change. */
.caption {
  display: flex;
  align-items: center;
  justify-content: center;
  gap: 1rem;
  height: 3.75rem;
  padding-inline: 1.25rem;
  font-size: clamp(0.8rem, 1.6vw, 1.02rem);
  line-height: 1.3;
  text-align: center;
  border-top: 1px solid var(--line);
}

.caption p {
  margin: 0;
}

.caption button {
  flex: none;
}

.caption.cheer {
  color: var(--gold);
  font-weight: 600;
}

/* The panel */

.panel {
  display: flex;
  flex-direction: column;
  gap: 1.1rem;
  padding: 1.4rem 1.5rem;
  overflow-y: auto;
  background: var(--deep);
  border-left: 1px solid var(--line);
}

.panel h1 {
  margin: 0;
  font-size: 1.7rem;
  font-weight: 500;
  line-height: 1.1;
}

.panel h1 span {
  display: block;
  font-style: italic;
  color: var(--mist);
}

.own-tools {
  display: flex;
  flex-wrap: wrap;
  justify-content: space-between;
  align-items: center;
  gap: 0.5rem;
}

.own-tools .make {
  flex: auto;
}

.crew {
  display: grid;
  gap: 2px;
  margin: 0;
  padding: 0;
  list-style: none;
}

.crew li {
  display: flex;
  align-items: center;
  gap: 0.65rem;
}

.crew li::before {
  content: "";
  flex: none;
  width: 0.7rem;
  height: 0.7rem;
  margin-inline: 4px;
  border-radius: 50%;
  background: var(--eel);
}

.crew .resting::before {
  outline: 2px solid var(--gold);
  outline-offset: 2px;
}

.crew .gap {
  margin-left: auto;
  color: var(--mist);
  font-variant-numeric: tabular-nums;
}

.crew .resting .gap {
  color: var(--gold);
}

.crew [aria-pressed="true"] {
  color: var(--abyss);
  background: var(--eel);
}

.tally {
  display: grid;
  gap: 0.6rem;
  padding-block: 1rem 1.2rem;
  border-block: 1px solid var(--line);
}

.tally small {
  color: var(--mist);
  font-size: 0.75rem;
  letter-spacing: 0.1em;
  text-transform: uppercase;
}

.tally h2 {
  font-family: var(--font-heading);
  margin: 0;
  color: var(--shore);
  font-size: 1.45rem;
  font-weight: 500;
}

.tally p {
  margin: 0;
}

.formation {
  width: 1.4rem;
  height: 1.4rem;
  fill: transparent;
  stroke: currentColor;
  stroke-width: 1.3;
  stroke-linejoin: round;
}

.pips {
  display: flex;
  flex-wrap: wrap;
  gap: 0.2rem;
  color: var(--mist);
}

.pips[hidden] {
  display: none;
}

.pips .formation {
  display: block;
  width: 1.8rem;
  height: 1.8rem;
  transition: all 0.7s;
}

.pips .found .formation {
  color: var(--gold);
  fill: var(--gold);
  filter: drop-shadow(0 0 4px var(--gold));
  rotate: 360deg;
}

.limits {
  display: grid;
  gap: 0.3rem;
  margin: 0;
}

.limits div {
  display: flex;
  justify-content: space-between;
  gap: 1rem;
}

.limits dt {
  color: var(--mist);
  font: inherit;
}

.limits dd {
  margin: 0;
  font-variant-numeric: tabular-nums;
}

.limits .unmet * {
  color: #ff9a9a;
}

.buttons {
  display: grid;
  grid-template-columns: 1fr 1fr;
  gap: 0.5rem;
}

.panel > footer {
  display: flex;
  gap: 0.25rem;
  margin-top: auto;
}

/* Dialogs */

.dialog-header {
  display: flex;
  align-items: center;
  justify-content: space-between;
}

.dialog-header h2 {
  font-family: var(--font-heading);
  margin: 0;
  font-size: 1.6rem;
  font-weight: 500;
}

dialog h3 {
  color: var(--shore);
  font-size: 1.15rem;
  font-weight: 500;
}

dialog.help,
dialog.atlas {
  width: min(56rem, 100vw - 2rem);
  max-width: none;
}

.help section {
  display: grid;
  align-content: start;
  gap: 0.5rem;
}

.help section > * {
  margin: 0;
}

.cards {
  display: grid;
  grid-template-columns: repeat(auto-fill, minmax(8.75rem, 1fr));
  gap: 0.6rem;
  padding: 0;
  list-style: none;
  outline: 0;
}

.cards li {
  position: relative;
  margin: 0;
}

.cards a {
  display: grid;
  justify-items: center;
  padding: 0.5rem 0.25rem 0.7rem;
  color: inherit;
  text-align: center;
  text-decoration: none;
  background: var(--abyss);
  border: 1px solid var(--line);
  border-radius: var(--radius);
}

.cards a:hover,
.cards a[aria-current] {
  border-color: var(--shore);
}

.cards a > svg {
  width: 7.25rem;
  height: 7.25rem;
}

.cards .brine {
  fill: #114a60;
  stroke: var(--shore);
  stroke-width: 90;
}

.cards .find {
  fill: rgb(255 214 120 / 0.12);
  stroke: var(--gold);
  stroke-width: 80;
}

.cards small {
  display: flex;
  align-items: center;
  gap: 0.3rem;
  color: var(--mist);
}

.cards .formation {
  flex: none;
}

.cards .complete small {
  color: var(--gold);
}

.cards button {
  position: absolute;
  inset: 0.25rem 0.25rem auto auto;
}

/* The paper */

dialog.maker {
  --paper: min(30rem, 100dvh - 9rem, 45vw);
  display: grid;
  grid-template: auto auto 1fr auto / var(--paper) minmax(0, 1fr);
  gap: 0.75rem 1.5rem;
  width: min(var(--paper) + 23rem, 100vw - 2rem);
  max-width: none;
}

.maker > * {
  margin: 0;
}

.maker .dialog-header {
  grid-column: 1 / -1;
}

.paper {
  grid-row: span 3;
  width: var(--paper);
  height: var(--paper);
  background: radial-gradient(#12314a, var(--abyss) 85%);
  border-radius: var(--radius);
  box-shadow: 0 0 0 1px var(--line);
  cursor: pointer;
  touch-action: none;
  user-select: none;
}

.paper line {
  stroke: var(--line);
  stroke-width: 2;
}

.paper .point {
  fill: var(--mist);
}

.paper .outline {
  fill: rgb(190 245 240 / 0.12);
  stroke: var(--shore);
  stroke-width: 3;
  stroke-linejoin: round;
}

.paper.refused .outline {
  fill: rgb(255 120 120 / 0.1);
  stroke: #ff9a9a;
  stroke-dasharray: 10;
}

.paper .eel {
  fill: var(--eel);
  cursor: grab;
}

.paper .ring {
  fill-opacity: 0.1;
  stroke: var(--eel);
  stroke-opacity: 0.5;
  stroke-width: 2;
}

.paper .chosen .ring {
  fill-opacity: 0.25;
  stroke: white;
  stroke-opacity: 1;
  stroke-width: 4;
}

.maker .notes {
  display: grid;
  align-content: start;
  gap: 0.75rem;
}

.maker .notes > * {
  margin: 0;
}

/* It keeps to one line, so that the paper doesn't jump under a drag when the words change. */
.maker [role="status"] {
  color: var(--shore);
  font-size: min(1rem, 4.4vw);
  font-weight: 600;
  white-space: nowrap;
}

.maker .refused {
  color: #ff9a9a;
}

.maker .eels {
  display: grid;
  grid-template-columns: repeat(4, minmax(0, 1fr));
  gap: 0.35rem;
}

.maker .eels button {
  flex-direction: column;
  gap: 0;
  height: auto;
  padding: 0.3rem 0;
  color: var(--eel);
  font-variant-numeric: tabular-nums;
}

.maker .eels [aria-pressed="true"] {
  color: var(--abyss);
  background: var(--eel);
}

.maker .eels small {
  color: inherit;
}

.maker .shortcuts {
  gap: 0.15rem 1rem;
  font-size: 0.85rem;
}

@media (any-hover: none) and (any-pointer: coarse) {
  .maker .shortcuts {
    display: none;
  }
}

.maker footer {
  display: flex;
  justify-content: end;
  align-items: end;
  gap: 0.5rem;
}

/* Where there's little room, the tips go last, so that the paper and its buttons are all in view. */
@media (max-height: 640px), (max-width: 760px) and (orientation: portrait) {
  dialog.maker {
    gap: 0.6rem 1rem;
    padding: 1rem;
  }

  .paper {
    grid-row: span 2;
  }

  .maker .tips {
    order: 1;
    grid-column: 1 / -1;
  }
}

/* On a phone, the title goes above the lake and the rest of the panel below it. */
@media (max-width: 760px) and (orientation: portrait) {
  .game {
    display: flex;
    flex-direction: column;
    height: auto;
    min-height: 100dvh;
    background: var(--deep);
  }

  .stage {
    aspect-ratio: 1;
  }

  .caption {
    height: auto;
    min-height: 4.75rem;
    padding: 0.5rem 1rem;
    font-size: 0.95rem;
    background: var(--abyss);
  }

  .panel {
    display: contents;
  }

  .panel > *,
  .panel > footer {
    order: 2;
    margin: 0 1rem 1rem;
  }

  .panel h1 {
    order: -1;
    margin: 0.75rem 1rem;
    font-size: 1.3rem;
  }

  .panel h1 span {
    display: inline;
  }

  .panel .tally {
    order: 1;
    padding-bottom: 0;
    border: 0;
  }

  .panel .buttons {
    order: 1;
  }

  dialog.maker {
    --paper: min(27rem, 100vw - 4rem);
    grid-template: none / minmax(0, 1fr);
    width: calc(var(--paper) + 2rem + 2px);
  }
}
