@import "stet/look";

@palette { color: #54c8e6; gray: cool }

:root {
  /* The canvas has these colors too, in src/picture/ink.stet. */
  --night: rgb(2 8 15);
  --near: rgb(255 196 92);
  --middling: rgb(84 230 190);
  --far: rgb(134 150 255);
  --peril: rgb(255 88 104);
  --bubble: rgb(190 236 255);

  --panel: #07141f;
  --line: #1b3345;
  --dim: #93adbf;
  --radius: 10px;
  --font-heading: "Iowan Old Style", Palatino, Georgia, "Liberation Serif", serif;
}

body { background: var(--panel) }

.game {
  display: grid;
  grid-template: "sea header" auto "sea panel" minmax(0, 1fr) / minmax(0, 1fr) 24rem;
  height: 100dvh;
}

.game > header {
  grid-area: header;
  display: flex;
  align-items: center;
  padding: 0.75rem 0.75rem 0.75rem 1.25rem;
  border-bottom: 1px solid var(--line);
}

h1 { flex: 1; margin: 0; font-size: 1.4rem; font-style: italic; font-weight: 400; color: var(--bubble) }

canvas { grid-area: sea; width: 100%; height: 100%; background: var(--night); touch-action: manipulation }
