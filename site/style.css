@import "stet/look";
@palette { color: #4d7330; gray: warm }

:root {
  color-scheme: light;
  --paper: #fbf5e6;
  --ink: #3a2f22;
  --faint-ink: #6b5c48;
  --font-heading: "Iowan Old Style", "Palatino Linotype", Palatino, Georgia, serif;
}

html, body { margin: 0; height: 100%; overflow: hidden; background: #b98263; }
canvas { position: fixed; inset: 0; width: 100%; height: 100%; touch-action: none; }
canvas.aiming { cursor: pointer; }
canvas.notching { cursor: crosshair; }

.panel {
  color: var(--ink);
  background: color-mix(in srgb, var(--paper) 93%, transparent);
  border-radius: 12px;
  box-shadow: 0 2px 10px #2a1c0c40;
  font-size: 13px;
  line-height: 1.35;
}
.panel :is(h1, h2, p, dl, dd) { margin: 0; }
.panel :is(h1, h2) { font: 600 13px/1.35 var(--font-heading); color: var(--faint-ink); letter-spacing: 0; }

/* These and the line let a pinch or the wheel through. pointer.stet chooses no wood behind them. */
.almanac, .sap { position: fixed; top: 12px; padding: 9px 14px; pointer-events: none; }
.almanac { left: 12px; width: 272px; }
.almanac .date { font: 600 21px/1.25 var(--font-heading); }
.spurs { position: absolute; top: 9px; right: 14px; }
.year {
  position: relative;
  height: 6px;
  margin: 5px 0 6px;
  border-radius: 3px;
  background: linear-gradient(90deg, #f3c9d2 8%, #8fbf4d 20%, #4d8a35 48%, #e6b52e 60%, #c8622c 70%, #b9c6dc 80%);
}
.year span {
  position: absolute;
  top: -3px;
  width: 4px;
  height: 12px;
  border-radius: 2px;
  background: var(--ink);
}

.sap { right: 12px; width: 300px; }
.shares { display: flex; height: 12px; margin: 7px 0; border-radius: 6px; overflow: hidden; }
.shares span { background: var(--share); transition: flex-grow 0.6s linear; }
.sap dl { display: grid; grid-template-columns: repeat(4, 1fr); gap: 0; }
.sap dl > div { display: block; }
.sap dt { color: var(--faint-ink); font-size: 12px; white-space: nowrap; }
.sap dt::before {
  content: "";
  display: inline-block;
  width: 8px;
  height: 8px;
  margin-right: 4px;
  border-radius: 50%;
  background: var(--share);
}
.sap dd { font-weight: 600; font-variant-numeric: tabular-nums; }
:is(.shares, .sap dl) > :nth-child(1) { --share: #5f9a35; }
:is(.shares, .sap dl) > :nth-child(2) { --share: #e8b023; }
:is(.shares, .sap dl) > :nth-child(3) { --share: #8a5a3a; }
:is(.shares, .sap dl) > :nth-child(4) { --share: #ddd2ba; }

.bench { position: fixed; inset: auto 8px 10px; display: grid; gap: 7px; justify-items: center; pointer-events: none; }
.hint { box-sizing: border-box; width: min(100%, 760px); padding: 5px 16px 6px; text-align: center; }
.hint .headline { font: 600 16px/1.3 var(--font-heading); }
.hint .detail { color: var(--faint-ink); }
.toolbar { display: flex; flex-wrap: wrap; justify-content: center; gap: 6px; }
.tools { display: flex; align-items: center; gap: 2px; padding: 3px; pointer-events: auto; }
.tools > span { padding: 0 4px 0 10px; color: var(--faint-ink); }
.tools button { color: inherit; font-size: inherit; }
.tools button[aria-pressed="true"] { color: white; background: #4d7330; }
.sketch { width: 36px; height: 20px; stroke: #4d7330; stroke-width: 0.15; stroke-linecap: round; }

.help { width: min(36rem, 100% - 2rem); }
.help, .question { color: var(--ink); background: var(--paper); }
:is(.help, .question) p { color: inherit; }
.help h2 { outline: none; }
.toasts { --toasts-inset: 7.5rem 12px auto auto; }

.no-gpu { position: fixed; inset: 32% 20% auto; padding: 24px; font-size: 16px; text-align: center; }

/* The pattern is drawn within the clearing, which on a phone is what the panels leave. */
.clearing { position: fixed; inset: 0; pointer-events: none; }

/* ## The toolbar
   In any layout, it squeezes its buttons as the window narrows, sooner than start another row. */

@media (width <= 1000px) {
  .modes { gap: 0; }
  .modes button:not(.icon) svg { display: none; }
  .tools.modes button:not(.icon) { padding-inline: 8px; }
}
@media (width <= 890px) {
  .time { gap: 0; }
  .time button { min-width: 0; width: 26px; }
  @media (pointer: coarse) { .time button { width: 36px; } }
}

/* ## Phones
   A phone gets the rules for every phone, then the small panels if this table says so, and then
   just one of the four layouts. Any other window is a desktop's, and gets none of them.

   Layout     Width              Height       Panels   The date and the sap
   tall       up to 640          over 760     full     stacked
   short      up to 640          521 to 760   small    stacked
   sideways   any                up to 520    small    in the corners
   unfolded   641 to 959, touch  over 520     full     in the corners

   The line keeps one height, so that the tree stays still as the words change. Each layout gives it
   enough rows, in its narrowest window, for the longest headline and the longest detail. Today both
   are in the greeting, in hint.stet, which panels.tests tries on every phone. For a longer line,
   try that one there, and add a row to each layout that then fails. */

/* Every phone */
@media (width <= 640px) or (height <= 520px) or ((width <= 959px) and (pointer: coarse)) {
  main {
    --stacked: "date" "sap" "clearing" 1fr "bench" / 100%;
    --in-corners: "date . sap" "clearing clearing clearing" 1fr "bench bench bench"
      / minmax(0, 272px) 1fr minmax(0, 300px);
    position: fixed;
    inset: 8px 8px 10px;
    display: grid;
    gap: 8px;
    background: none;
  }
  .almanac, .sap, .clearing, .bench { position: relative; inset: auto; }
  .almanac { grid-area: date; align-self: start; width: auto; }
  .sap { grid-area: sap; width: auto; }
  .clearing { grid-area: clearing; }
  .bench { grid-area: bench; }

  /* A row is a line of text, in whole pixels. The frame is the padding, and a little to spare. */
  .hint {
    --headline-row: 21px;
    --detail-row: 17px;
    --frame: 15px;
    display: grid;
    align-content: center;
    min-height: calc(
      var(--headline-rows) * var(--headline-row) + var(--detail-rows) * var(--detail-row) + var(--frame)
    );
  }
}

/* Small panels. They keep the line's detail, since that has the reason for each job. */
@media ((width <= 640px) and (height <= 760px)) or (height <= 520px) {
  main { inset: 4px 4px 3px; gap: 3px; }
  .almanac, .sap { padding: 3px 10px; }
  .almanac .date { font-size: 15px; }
  .spurs { top: 4px; right: 10px; }
  .shares { height: 6px; margin: 3px 0; }
  .bench, .toolbar { gap: 3px; }
  .hint { --headline-row: 17px; --detail-row: 16px; --frame: 3px; padding: 1px 12px; }
  .hint .headline { font-size: 13px; }
  .hint .detail { font-size: 12px; }
  .tools { padding: 0; }
  .toasts { --toasts-inset: 4px 4px auto auto; }
}

/* Tall */
@media (width <= 640px) and (height > 760px) {
  main { grid-template: var(--stacked); }
  .hint { --headline-rows: 2; --detail-rows: 3; }
}

/* Short. Each row of buttons is taken from the tree, so they lose their sketches. */
@media (width <= 640px) and (520px < height <= 760px) {
  main { grid-template: var(--stacked); }
  .hint { --headline-rows: 2; --detail-rows: 2; }
  .tools > span, .sketch { display: none; }
  .toolbar .tools button:not(.icon) { padding-inline: 5px; }
  .modes button.icon { min-width: 0; width: 36px; }
  @media (width < 360px) { .hint { --detail-rows: 3; } }
  @media (height <= 620px) { .almanac h1, .year, .sap h2 { display: none; } }
}

/* Sideways. The buttons keep their sketches only where they still fit in one row. */
@media (height <= 520px) {
  main { grid-template: var(--in-corners); }
  .hint { --headline-rows: 1; --detail-rows: 1; width: min(100%, 680px); }
  .almanac h1, .year, .sap h2 { display: none; }
  @media (width < 700px) { .hint { --detail-rows: 2; } }
  @media (width <= 840px) {
    .tools > span, .sketch { display: none; }
    .toolbar .tools button:not(.icon) { padding-inline: 5px; }
    .modes button.icon { min-width: 0; width: 36px; }
  }
}

/* Unfolded. Only its touch screen tells it from a small window on a desktop. */
@media (640px < width <= 959px) and (height > 520px) and (pointer: coarse) {
  main { grid-template: var(--in-corners); }
  .hint { --headline-rows: 1; --detail-rows: 2; }
}
