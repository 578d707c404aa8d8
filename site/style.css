@import "stet/look";

@palette { color: #3fc9c0 }

:root {
  --abyss: #06101c;
  --deep: #0b1b2b;
  --line: #1d384c;
  --foam: #e2f4f3;
  --mist: #93b2c0;
  --shore: #bef5f0;
  --gold: #ffd678;
  --radius: 10px;
  --font-heading: "Iowan Old Style", "Palatino Linotype", Palatino, Georgia, serif;
}

body {
  background: var(--abyss);
}

.game {
  display: grid;
  grid-template-columns: minmax(0, 1fr) 22rem;
  height: 100dvh;
  color: var(--foam);
  background: var(--abyss);
}

/* The picture */

.stage {
  position: relative;
  min-height: 0;
  overflow: hidden;
}

.stage canvas {
  position: absolute;
  inset: 0;
  width: 100%;
  height: 100%;
}

#water {
  cursor: move;
  touch-action: none;
  user-select: none;
}

#water.over-eel {
  cursor: grab;
}

#water.held {
  cursor: grabbing;
}

/* The panel */

.panel {
  display: flex;
  flex-direction: column;
  gap: 1.1rem;
  padding: 1.4rem 1.5rem;
  overflow-y: auto;
  background: var(--deep);
  border-left: 1px solid var(--line);
}

.panel h1 {
  font-size: 1.7rem;
  font-weight: 500;
  line-height: 1.1;
}

.panel h1 span {
  display: block;
  font-style: italic;
  color: var(--mist);
}

.crew {
  display: grid;
  margin: 0;
  padding: 0;
  list-style: none;
}

.crew li {
  display: flex;
  align-items: center;
  gap: 0.65rem;
}

.crew li::before {
  content: "";
  flex: none;
  width: 0.7rem;
  height: 0.7rem;
  margin-inline: 4px;
  border-radius: 50%;
  background: var(--eel);
}

.crew .resting::before {
  outline: 2px solid var(--gold);
  outline-offset: 2px;
}

.crew .gap {
  margin-left: auto;
  color: var(--mist);
  font-variant-numeric: tabular-nums;
}

.crew .resting .gap {
  color: var(--gold);
}

.crew [aria-pressed="true"] {
  color: var(--abyss);
  background: var(--eel);
}

@media (max-width: 760px) and (orientation: portrait) {
  .game {
    display: block;
    height: auto;
    min-height: 100dvh;
  }

  .stage {
    aspect-ratio: 1;
  }

  .panel {
    padding: 1rem;
    border-left: 0;
  }
}
