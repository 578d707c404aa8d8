@import "stet/look";

@palette { color: #3fc9c0 }

:root {
  --abyss: #06101c;
  --deep: #0b1b2b;
  --line: #1d384c;
  --foam: #e2f4f3;
  --mist: #93b2c0;
  --shore: #bef5f0;
  --gold: #ffd678;
  --radius: 10px;
  --font-heading: "Iowan Old Style", "Palatino Linotype", Palatino, Georgia, serif;
}

body {
  background: var(--abyss);
}

.game {
  display: grid;
  grid-template-columns: minmax(0, 1fr) 22rem;
  height: 100dvh;
  color: var(--foam);
  background: var(--abyss);
}

/* The picture */

.stage {
  position: relative;
  min-height: 0;
  overflow: hidden;
}

.stage canvas {
  position: absolute;
  inset: 0;
  width: 100%;
  height: 100%;
}

/* The panel */

.panel {
  display: flex;
  flex-direction: column;
  gap: 1.1rem;
  padding: 1.4rem 1.5rem;
  overflow-y: auto;
  background: var(--deep);
  border-left: 1px solid var(--line);
}

.panel h1 {
  font-size: 1.7rem;
  font-weight: 500;
  line-height: 1.1;
}

.panel h1 span {
  display: block;
  font-style: italic;
  color: var(--mist);
}

@media (max-width: 760px) and (orientation: portrait) {
  .game {
    display: block;
    height: auto;
    min-height: 100dvh;
  }

  .stage {
    aspect-ratio: 1;
  }

  .panel {
    padding: 1rem;
    border-left: 0;
  }
}
