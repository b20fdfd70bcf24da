@import "stet/look";

@palette { color: #ffd45e }

:root {
  --radius: 6px;
  --font-size: 14px;
  --paper: #e9dfcb;
  --paper-shade: #e1d6bf;
  --removed: #ff5470;
  --added: #1fe0a0;
  --corner: #2f9bff;
}

/* index.html makes the page dark on every device, so that the paper is the brightest thing on it. */
:root {
  --background: light-dark(#fff, #17131f);
  --card: light-dark(#fff, #221c2d);
  --popover: light-dark(#fff, #221c2d);
  --secondary: light-dark(#f4f2f7, #2e263d);
  --muted: light-dark(#f4f2f7, #2e263d);
  --accent: light-dark(#f4f2f7, #322a42);
  --input: light-dark(#6f6a82, #8d88a0);
  --border: light-dark(#ddd8e6, #373046);
  --muted-foreground: light-dark(#4d4560, #b9b1c9);
}

aside h2 { font-size: 1rem; margin: 0 }

/* The frame */

.studio {
  display: grid;
  grid-template: "bar bar bar" auto "supplies main comparison" minmax(0, 1fr) / 232px minmax(0, 1fr) 392px;
  height: 100dvh;
}

.studio > main { grid-area: main; display: grid; grid-template-rows: minmax(0, 1fr) auto; gap: 8px; padding: 16px }
.studio > aside { display: flex; flex-direction: column; gap: 16px; padding: 16px; background: var(--card); overflow-y: auto }
.supplies { grid-area: supplies; border-right: 1px solid var(--border) }
.supplies > section { display: grid; gap: 10px }

.studio.dropping::after { content: ""; position: fixed; inset: 0; border: 3px dashed var(--primary); pointer-events: none }

.top-bar {
  grid-area: bar;
  display: flex;
  align-items: center;
  gap: 4px;
  padding: 8px 16px;
  background: var(--card);
  border-bottom: 1px solid var(--border);
}

.top-bar h1 { display: flex; align-items: center; gap: 10px; margin: 0 auto 0 0; font-size: 1.15rem; white-space: nowrap }
.top-bar h1 img { width: 28px; height: 28px }

/* Pictures of the sprite */

canvas { display: block; image-rendering: pixelated }

/* Clear pixels show a faint checker, with one square to four pixels. */
.paper {
  position: relative;
  background: repeating-conic-gradient(var(--paper) 0 25%, var(--paper-shade) 0 50%);
  background-size: calc(400% / var(--across, 4)) calc(400% / var(--down, 4));
}

.paper > canvas, .paper > svg { position: absolute; inset: 0; width: 100%; height: 100%; pointer-events: none }
.grid-lines { fill: none; stroke: #231a2e14; stroke-width: 1; vector-effect: non-scaling-stroke; shape-rendering: crispEdges }

.easel { container-type: size; display: grid; place-items: center }

/* Each of the sprite's pixels gets the same whole number of the screen's. */
.board {
  --room: min(100cqw, 100cqh * var(--across) / var(--down));
  width: var(--room);
  width: round(down, var(--room), var(--across) * 1px);
  aspect-ratio: var(--across) / var(--down);
  box-shadow: 0 8px 32px #0008;
  cursor: crosshair;
  touch-action: none;
  user-select: none;
}

.middle { stroke: var(--corner); stroke-width: 1.5; vector-effect: non-scaling-stroke }
.cursor { fill: #fff3; stroke: #d1343f; stroke-width: 2; vector-effect: non-scaling-stroke }
.hint { display: flex; justify-content: space-between; gap: 16px; min-height: 3em; margin: 0 }
.hint span span { display: block }
.hint .number { flex: none; width: 7ch; height: 1.5em; contain: strict; text-align: right; white-space: nowrap }

/* Tools and colors */

.supplies > .tools { grid-template-columns: 1fr 1fr; gap: 6px }
.tools button { justify-content: start; padding-inline: 8px; gap: 6px; font-size: 0.93em; white-space: nowrap }
.tools button:first-child { grid-column: 1 / -1; justify-content: center; min-height: 44px; font-size: 1.05em }
.tools button[aria-pressed="true"] { background: var(--primary); color: var(--primary-foreground) }
.tools label { grid-column: 1 / -1; justify-self: start; padding-block: 6px }

.supplies header { display: flex; align-items: center; justify-content: space-between }
.color-buttons { display: grid; grid-template-columns: 1fr 1fr; gap: 6px }
.color-buttons label { position: relative; display: flex; gap: 5px; padding-inline: 4px; white-space: nowrap }
.color-buttons label:has(:focus-visible) { outline: 2px solid var(--primary) }
.color-buttons label:has(:disabled) { opacity: 0.5 }
.color-buttons input { position: absolute; inset: 0; width: 100%; height: 100%; min-height: 0; opacity: 0 }

.swatches { display: grid; grid-template-columns: repeat(6, 1fr); gap: 4px }
.swatches button { padding: 0; border-radius: 4px }
.swatches button[aria-pressed="true"] { box-shadow: 0 0 0 2px var(--card), 0 0 0 4px #fff; z-index: 1 }
.chip { display: block; width: 100%; aspect-ratio: 1; border-radius: 4px; box-shadow: inset 0 0 0 1px #fff3 }
.chip.paper { --paper-shade: #b9b2c4 }

/* The comparison */

.comparison { grid-area: comparison; border-left: 1px solid var(--border) }
.comparison > header { display: grid; align-content: start; gap: 4px; min-height: 44px }
.comparison > footer { display: flex; align-items: center; justify-content: space-between; gap: 8px; min-height: 32px }

.legend { display: flex; gap: 16px; margin: 0; padding: 0; list-style: none; color: var(--muted-foreground) }
.legend li { display: flex; align-items: center; gap: 6px; margin: 0 }
.legend li::before { content: ""; width: 10px; height: 10px }
.legend .removed::before { background: var(--removed) }
.legend .added::before { background: var(--added) }
.legend .corner::before { border: 2px solid var(--corner); border-radius: 50% }

.version { display: grid; grid-template-columns: minmax(0, 1fr) 80px; gap: 12px }
.magnified {
  place-self: start center;
  width: min(100%, 100% * var(--across) / var(--down));
  aspect-ratio: var(--across) / var(--down);
  background: var(--paper);
}

.magnified .removed { fill: var(--removed) }
.magnified .added { fill: var(--added) }
circle.corner { fill: none; stroke: var(--corner); stroke-width: 2.5; vector-effect: non-scaling-stroke }

.beside { display: flex; flex-direction: column; gap: 10px }
.beside h3 { margin: 0; font-size: 1em }
.beside figure { display: grid; gap: 4px; margin: 0 }
.beside figcaption { margin: 0; font-size: 0.85em; color: var(--muted-foreground) }
.real-size { display: grid; place-items: center; height: 80px; background: var(--paper) }
.real-size.night { background: #0c0a12 }
.beside .runs { margin-top: auto }
.runs svg { width: 100%; height: 40px; fill: var(--primary) }

/* A tool's options */

.supplies .segmented { display: flex; width: 100% }
.supplies .segmented button { flex: 1; min-width: 0; padding-inline: 2px; font-size: 0.9em }
.supplies p { margin: 0 }

.shading { display: grid; grid-template-columns: 84px minmax(0, 1fr); gap: 6px 10px; align-items: center }
.ramp { display: flex; gap: 3px }
.ramp .chip { height: 32px; aspect-ratio: auto }

/* The eight suns stand around an empty middle. */
.compass { grid-row: span 2; display: grid; grid-template: repeat(3, 26px) / repeat(3, 26px); gap: 3px }
.compass button { min-width: 0; min-height: 0; padding: 0; color: var(--input) }
.compass button:nth-child(5) { grid-column: 3 }
.compass button[aria-pressed="true"] { background: var(--primary); color: var(--primary-foreground) }

/* Dialogs */

dialog:has(.sizes) { width: 480px; max-width: calc(100vw - 32px) }
.sizes { display: grid; grid-template-columns: repeat(auto-fit, minmax(76px, 1fr)); gap: 6px }
.sizes button { flex-direction: column; justify-content: end; gap: 8px; height: 108px; padding: 8px 4px; white-space: nowrap }
.sheet { flex: none; aspect-ratio: 1; background: var(--paper) }

/* Only the choices scroll, so the buttons below them stay in view and never cover one. */
dialog.import { width: 480px; max-width: calc(100vw - 32px); padding: 0 }
dialog.import[open] { display: flex; flex-direction: column }
.import form { display: flex; flex-direction: column; gap: 0; min-height: 0 }
.import .choices { display: grid; gap: 16px; padding: 24px 24px 16px; overflow-y: auto; scroll-padding: 16px }
.import footer { margin: 0; padding: 16px 24px; border-top: 1px solid var(--border) }
.import h2 { margin: 0; overflow-wrap: anywhere }
.import fieldset { display: flex; flex-flow: row wrap; gap: 6px 16px }
.import fieldset small { width: 100% }
.line-colors label { display: flex; align-items: center; gap: 6px; font-family: ui-monospace, monospace }
.line-colors .chip { width: 20px }
.previews { display: grid; grid-template-columns: 1fr 1fr; gap: 12px }
.previews figure { display: grid; align-content: start; margin: 0; text-align: center }

dialog.help { width: 720px; max-width: calc(100vw - 32px) }
.lesson { display: flex; flex-wrap: wrap; justify-content: center; gap: 8px 24px }
.lesson figure { margin: 0; text-align: center }
.lesson ol { flex: 1 1 260px; display: grid; align-content: start; gap: 14px; margin: 0; font-size: 1.05em }
.lesson strong { color: var(--primary) }
.replay { width: 288px; aspect-ratio: 1; background: var(--paper) }

/* Smaller windows */

@media (max-width: 1100px) {
  .studio {
    grid-template: "bar bar" auto "supplies main" auto "comparison comparison" 1fr / 232px minmax(0, 1fr);
    height: auto;
    min-height: 100dvh;
  }

  .easel { width: 100%; max-height: calc(100dvh - 140px); aspect-ratio: 1 }
  .studio > main { grid-template-rows: auto auto; align-content: start }
  .studio > .comparison { display: grid; grid-template-columns: 1fr 1fr; align-content: start; border: 0; border-top: 1px solid var(--border) }
  .comparison > :is(header, footer) { grid-column: 1 / -1 }
}

/* The top bar keeps its icons, and its words are left for screen readers. */
@media (max-width: 880px) {
  .top-bar > button { padding-inline: 10px }
  .top-bar > button > span { position: absolute; width: 1px; height: 1px; overflow: hidden; clip-path: inset(50%) }
}

@media (max-width: 720px) {
  .studio { grid-template: "bar" auto "main" auto "supplies" auto "comparison" 1fr / minmax(0, 1fr) }
  .studio > main { padding: 3px 3px 0 }
  .studio > .comparison { grid-template-columns: minmax(0, 1fr) }
  .supplies { border: 0 }
  .supplies > .tools { grid-template-columns: repeat(4, 1fr) }
  .tools button:first-child { grid-column: span 2; min-height: 0 }
  .tools button { justify-content: center; padding-inline: 2px; gap: 4px; font-size: 0.85em }
  .swatches { grid-template-columns: repeat(12, 1fr) }
  .hint { padding-inline: 12px }

  .top-bar { gap: 2px; padding-inline: 8px }
  .top-bar h1 { gap: 6px; font-size: 0.95rem; line-height: 1.1; white-space: normal }
}
