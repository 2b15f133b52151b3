@import "stet/look";

@palette { color: #54c8e6; gray: cool }

:root {
  /* The canvas has these colors too, in src/picture/ink.stet. */
  --night: rgb(2 8 15);
  --near: rgb(255 196 92);
  --middling: rgb(84 230 190);
  --far: rgb(134 150 255);
  --peril: rgb(255 88 104);
  --bubble: rgb(190 236 255);
  --gold: rgb(255 226 150);

  --panel: #07141f;
  --line: #1b3345;
  --dim: #93adbf;
  --radius: 10px;
  --font-heading: "Iowan Old Style", Palatino, Georgia, "Liberation Serif", serif;
}

body { background: var(--panel) }

button:where(:not(.ghost, .primary)) { border: 1px solid var(--line); background: transparent }
button:where(:not(.primary, .call):hover) { background: #0c2233 }

.game {
  display: grid;
  grid-template: "sea header" auto "sea panel" minmax(0, 1fr) / minmax(0, 1fr) 24rem;
  height: 100dvh;
  background: var(--panel);
}

.game > header {
  grid-area: header;
  display: flex;
  align-items: center;
  padding: 0.75rem 0.75rem 0.75rem 1.25rem;
  border-bottom: 1px solid var(--line);
}

.game > header button { padding-inline: 0.5rem }

h1 { flex: 1; margin: 0; font-size: 1.4rem; font-style: italic; font-weight: 400; color: var(--bubble) }

canvas { grid-area: sea; width: 100%; height: 100%; background: var(--night); touch-action: manipulation }
canvas:focus-visible { outline: 1px solid #52768c; outline-offset: -1px }
canvas.aimed { cursor: pointer }

/* The panel */

.panel {
  grid-area: panel;
  display: flex;
  flex-direction: column;
  gap: 1rem;
  padding: 1.1rem 1.25rem 0.75rem;
  overflow-y: auto;
}

.panel p { margin: 0 }
.panel h2 { margin: 0 0 0.3rem; font: 1.8rem / 1.2 var(--font-heading) }
.panel hgroup p { color: var(--dim) }
.panel > footer { display: flex; justify-content: space-between; margin-top: auto }

.panel h2 small {
  display: block;
  font: 600 0.7rem var(--font-sans);
  letter-spacing: 0.14em;
  color: var(--dim);
}

.breath p { display: flex; justify-content: space-between; font-size: 0.85rem }
.breath span + span { color: var(--dim) }
.breath div { display: flex; gap: 3px; margin-top: 0.4rem }
.breath i { flex: 1; height: 8px; border-radius: 4px; background: var(--bubble); transition: background 0.5s }
.breath i.spare { background: #52768c }
.breath i.spent { background: #122636 }

/* This has room for its longest message, so that the buttons below it stay put. */
.news { display: grid; align-items: center; min-height: 3lh; font: 1.15rem / 1.3 var(--font-heading) }
.news.notice { color: var(--gold) }

.call-box { display: grid; gap: 0.6rem }
.call { min-height: 3.2rem; border: 0; font-size: 1.15rem; background: var(--bubble); color: var(--night) }
.call:hover { filter: brightness(1.1) }
.risky .call { background: var(--peril) }
.peril { min-height: 1lh; color: var(--peril); font-size: 0.85rem; text-align: center }
.peril.calm { color: var(--bubble) }

.forecast { display: grid; grid-template-columns: repeat(3, 1fr); margin: 0; padding: 0; list-style: none }
.forecast li { display: grid; margin: 0; text-align: center; line-height: 1.3 }
.forecast small { color: var(--dim) }
.forecast .silent b { font-weight: 400; opacity: 0.75 }
.echo-near { color: var(--near) }
.echo-middling { color: var(--middling) }
.echo-far { color: var(--far) }

.tools { display: grid; grid-template-columns: repeat(3, 1fr); gap: 0.5rem }
.tools p { grid-column: 1 / -1; font-size: 0.85rem; color: var(--dim) }

.tools button {
  flex-direction: column;
  gap: 0.3rem;
  height: auto;
  padding: 0.7rem 0.25rem;
}

.tools button svg { width: 1.35rem; height: 1.35rem }
.tools button.idle { color: #6d8799 }
.tools button[aria-pressed="true"] { border-color: var(--bubble); background: #12324a }

.legend { display: grid; gap: 0.3rem; margin: 0; padding: 0.9rem 0 0; border-top: 1px solid var(--line) }
.legend li { display: flex; align-items: center; gap: 0.6rem; margin: 0; font-size: 0.85rem; color: var(--dim) }
.legend svg { color: var(--middling) }

/* During a hunt, a message goes at the sea's rim, clear of the buttons. */
.game:not(:has(.ending)) .toasts { --toasts-inset: var(--sea-top, 0.5rem) auto auto 0.5rem }

/* messages.stet says why a message has a blank button. The widget names its key beside it. */
.toast button:empty, .toast kbd { display: none }

/* The end of a hunt */

.ending { gap: 1.6rem }
.onward { display: flex; gap: 0.5rem }
.onward button { flex: 1; min-height: 3rem; font-size: 1rem }

.feats { display: grid; gap: 0.6rem; margin: 0; padding: 0; list-style: none }
.feats li { display: flex; align-items: center; gap: 0.7rem; margin: 0 }
.feats li:not(:has(.won)) { color: var(--dim) }
.feats svg { width: 1.6rem; height: 1.6rem }

.star { display: inline-flex; color: #4a6678 }
.star.won { color: var(--gold) }
.star.won svg { fill: currentColor }

.streak { display: flex; align-items: center; gap: 0.4rem; font: 1.15rem var(--font-heading); color: var(--gold) }

.replay { display: grid; grid-template-columns: auto 1fr; align-items: center; gap: 0.6rem }
.replay h3 { grid-column: 1 / -1; margin: 0; font: italic 1.1rem var(--font-heading); color: var(--gold) }
.replay input { width: 100% }
.replay p { grid-column: 1 / -1; font-size: 0.85rem; color: var(--dim) }

/* Dialogs */

dialog { width: min(42rem, 100vw - 1rem); max-width: none; border: 1px solid var(--line); background: var(--panel) }
dialog header { display: flex; align-items: center; justify-content: space-between }
dialog h2 { margin: 0; font: 1.6rem var(--font-heading) }

.grounds { display: grid; grid-template-columns: repeat(3, minmax(0, 1fr)); gap: 0.5rem }
.grounds button { flex-direction: column; gap: 0.2rem; height: auto; padding: 0.5rem 0.25rem; white-space: normal }
.grounds button[aria-current="true"] { border-color: var(--bubble) }

.seas { margin-bottom: 0.5rem }
.seas > button:not(.today) svg { width: 2rem; height: 2rem; color: var(--bubble) }
.grounds .today { grid-column: span 2; flex-direction: row; justify-content: space-evenly }
.today > span { display: grid; flex: none; justify-items: start; gap: 0.15rem; padding-right: 0.25rem }
.today b { font: 1.25rem var(--font-heading) }
.today .thumbnail { flex: 0 1 9rem; min-width: 0 }
.today .streak { font: inherit }

.thumbnail { width: 100%; max-width: 9rem; height: auto; fill: #14394f }
.thumbnail .haunt { fill: var(--middling) }
.thumbnail .deep { fill: #6b2431 }
.thumbnail .whale { fill: white }

.rules { display: grid; grid-template-columns: repeat(auto-fit, minmax(15rem, 1fr)); gap: 1.1rem 1.6rem }
.rules > div { display: block }
.rules dt { display: flex; align-items: center; gap: 0.5rem; font: 1.15rem var(--font-heading); color: var(--bubble) }
.rules dd { margin: 0.25rem 0 0; color: var(--dim) }
.rules .deep { color: var(--peril) }

/* In a short window, it's the legend that scrolls out of sight, and not the buttons. */
@media (max-height: 760px) {
  .legend { order: 1 }
}

/* On a phone, the moves come straight under the sea, and the reading matter goes below them. */
@media (max-width: 900px) and (orientation: portrait), (max-width: 600px) {
  .game {
    grid-template: "header" auto "sea" min(92vw, 52svh) "panel" 1fr / minmax(0, 1fr);
    height: auto;
    min-height: 100dvh;
    --sea-top: 2.6rem;
  }

  .game > header { padding: 0.2rem 0.4rem 0.2rem 1rem }
  h1 { font-size: 1.15rem }
  .panel { gap: 0.6rem; padding: 0.75rem 1rem }
  .panel:not(.ending) hgroup, .legend { order: 1 }
  .ending { gap: 0.8rem }
  .feats { grid-template-columns: 3fr 4fr 5fr; font-size: 0.75rem; line-height: 1.2 }
  .feats li { gap: 0.35rem }
  .replay { row-gap: 0.2rem }
  .news { min-height: 2lh; font-size: 1.05rem }
  .call-box { gap: 0.3rem }
  .tools button { flex-direction: row }
}

/* On a phone that's turned sideways, the sea keeps most of the width. */
@media (max-height: 500px) and (min-width: 601px) {
  .game { grid-template-columns: minmax(0, 1fr) 21rem }
  .game > header { padding-block: 0 }
  h1 { font-size: 1rem }
  .panel { gap: 0.4rem; padding-top: 0.5rem }
  .panel:not(.ending) hgroup, .legend { order: 1 }
  .news { min-height: 2lh; font-size: 1rem }
}
