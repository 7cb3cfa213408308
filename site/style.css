@import "stet/look";
@palette { color: #4d7330; gray: warm }

:root {
  color-scheme: light;
  --paper: #fbf5e6;
  --ink: #3a2f22;
  --faint-ink: #6b5c48;
  --font-heading: "Iowan Old Style", "Palatino Linotype", Palatino, Georgia, serif;
}

html, body { margin: 0; height: 100%; overflow: hidden; background: #b98263; }
canvas { position: fixed; inset: 0; width: 100%; height: 100%; touch-action: none; }
canvas.aiming { cursor: pointer; }
canvas.notching { cursor: crosshair; }

.panel {
  color: var(--ink);
  background: color-mix(in srgb, var(--paper) 93%, transparent);
  border-radius: 12px;
  box-shadow: 0 2px 10px #2a1c0c40;
  font-size: 13px;
  line-height: 1.35;
}
.panel :is(h1, h2, p, dl, dd) { margin: 0; }
.panel :is(h1, h2) { font: 600 13px/1.35 var(--font-heading); color: var(--faint-ink); letter-spacing: 0; }

/* These and the line let a pinch or the wheel through. pointer.stet chooses no wood behind them. */
.almanac, .sap { position: fixed; top: 12px; padding: 9px 14px; pointer-events: none; }
.almanac { left: 12px; width: 272px; }
.almanac .date { font: 600 21px/1.25 var(--font-heading); }
.spurs { position: absolute; top: 9px; right: 14px; }
.year {
  position: relative;
  height: 6px;
  margin: 5px 0 6px;
  border-radius: 3px;
  background: linear-gradient(90deg, #f3c9d2 8%, #8fbf4d 20%, #4d8a35 48%, #e6b52e 60%, #c8622c 70%, #b9c6dc 80%);
}
.year span {
  position: absolute;
  top: -3px;
  width: 4px;
  height: 12px;
  border-radius: 2px;
  background: var(--ink);
}

.sap { right: 12px; width: 300px; }
.shares { display: flex; height: 12px; margin: 7px 0; border-radius: 6px; overflow: hidden; }
.shares span { background: var(--share); transition: flex-grow 0.6s linear; }
.sap dl { display: grid; grid-template-columns: repeat(4, 1fr); gap: 0; }
.sap dl > div { display: block; }
.sap dt { color: var(--faint-ink); font-size: 12px; white-space: nowrap; }
.sap dt::before {
  content: "";
  display: inline-block;
  width: 8px;
  height: 8px;
  margin-right: 4px;
  border-radius: 50%;
  background: var(--share);
}
.sap dd { font-weight: 600; font-variant-numeric: tabular-nums; }
:is(.shares, .sap dl) > :nth-child(1) { --share: #5f9a35; }
:is(.shares, .sap dl) > :nth-child(2) { --share: #e8b023; }
:is(.shares, .sap dl) > :nth-child(3) { --share: #8a5a3a; }
:is(.shares, .sap dl) > :nth-child(4) { --share: #ddd2ba; }

.bench { position: fixed; inset: auto 8px 10px; display: grid; gap: 7px; justify-items: center; pointer-events: none; }
.hint { box-sizing: border-box; width: min(100%, 760px); padding: 5px 16px 6px; text-align: center; }
.hint .headline { font: 600 16px/1.3 var(--font-heading); }
.hint .detail { color: var(--faint-ink); }
.toolbar { display: flex; flex-wrap: wrap; justify-content: center; gap: 6px; }
.tools { display: flex; align-items: center; gap: 2px; padding: 3px; pointer-events: auto; }
.tools > span { padding: 0 4px 0 10px; color: var(--faint-ink); }
.tools button { color: inherit; font-size: inherit; }
.tools button[aria-pressed="true"] { color: white; background: #4d7330; }
.sketch { width: 36px; height: 20px; stroke: #4d7330; stroke-width: 0.15; stroke-linecap: round; }

.help { width: min(36rem, 100% - 2rem); }
.help, .question { color: var(--ink); background: var(--paper); }
:is(.help, .question) p { color: inherit; }
.help h2 { outline: none; }
.toasts { --toasts-inset: 7.5rem 12px auto auto; }

.no-gpu { position: fixed; inset: 32% 20% auto; padding: 24px; font-size: 16px; text-align: center; }

/* The pattern is drawn within the clearing, which on a phone is what the panels leave. There the
   line has room for the most that it says, so that the tree stays still as the words change. */
.clearing { position: fixed; inset: 0; pointer-events: none; }

@media (max-width: 640px) or (max-height: 520px) or ((max-width: 959px) and (pointer: coarse)) {
  main {
    position: fixed;
    inset: 8px 8px 10px;
    display: grid;
    grid-template: "date" "sap" "clearing" 1fr "bench" / 100%;
    gap: 8px;
    background: none;
  }
  .almanac, .sap, .clearing, .bench { position: relative; inset: auto; }
  .almanac { grid-area: date; width: auto; }
  .sap { grid-area: sap; width: auto; }
  .clearing { grid-area: clearing; }
  .bench { grid-area: bench; }
  .hint { display: grid; align-content: center; min-height: 108px; }
}

/* A short phone has little room, but the hint's second line has the reason for each job. */
@media ((max-width: 640px) and (max-height: 760px)) or (max-height: 520px) {
  main { inset: 4px 4px 3px; gap: 3px; }
  .almanac, .sap { padding: 3px 10px; }
  .almanac .date { font-size: 15px; }
  .spurs { top: 4px; right: 10px; }
  .shares { height: 6px; margin: 3px 0; }
  .bench, .toolbar { gap: 3px; }
  .hint { min-height: 85px; padding: 1px 12px; }
  .hint .headline { font-size: 13px; }
  .hint .detail { font-size: 12px; }
  .tools { padding: 0; }
  .toasts { --toasts-inset: 4px 4px auto auto; }
}
@media (min-width: 360px) and (max-width: 640px) and (max-height: 760px) {
  .hint { min-height: 69px; }
}
@media ((max-width: 640px) and (max-height: 620px)) or (max-height: 520px) {
  .almanac h1, .year, .sap h2 { display: none; }
}

/* A phone that's on its side, or unfolded, has the date and the sap in its corners. */
@media (max-height: 520px) or ((640px < width < 960px) and (pointer: coarse)) {
  main {
    grid-template-areas: "date . sap" "clearing clearing clearing" "bench bench bench";
    grid-template-rows: auto 1fr auto;
    grid-template-columns: minmax(0, 272px) 1fr minmax(0, 300px);
  }
  .almanac { align-self: start; }
  .hint { min-height: 70px; }
}
@media (max-height: 520px) {
  .hint { width: min(100%, 680px); min-height: 52px; }
}
@media (max-height: 520px) and (min-width: 700px) {
  .hint { min-height: 36px; }
}

/* These three give up their icons, so that Notch doesn't start another row. */
@media (max-width: 1000px) {
  .modes { gap: 0; }
  .modes button:not(.icon) svg { display: none; }
  .tools.modes button:not(.icon) { padding-inline: 8px; }
}

/* Each row of buttons on a short phone is taken from the tree. */
@media ((max-width: 640px) and (max-height: 760px)) or ((max-width: 840px) and (max-height: 520px)) {
  .tools > span, .sketch { display: none; }
  .toolbar .tools button:not(.icon) { padding-inline: 5px; }
  .modes button.icon { min-width: 0; width: 36px; }
}

/* The five buttons for time squeeze together, so that they don't start another row. */
@media (max-width: 890px) {
  .time { gap: 0; }
  .time button { min-width: 0; width: 26px; }
}
@media (max-width: 890px) and (pointer: coarse) {
  .time button { width: 36px; }
}
