@import "stet/look";
@palette { color: #ff9a4d; gray: cool }

body { background: #070a12; }
main { background: none; display: flex; flex-direction: column; min-height: 100dvh; }
main > header { display: flex; flex-wrap: wrap; align-items: center; gap: 0.25rem 1.5rem; padding: 0.75rem 1.5rem 0.25rem; }
h1 { margin: 0; font: 400 1.5rem/1.2 Georgia, serif; color: #dcecff; white-space: nowrap; }

.stage { position: relative; flex: 1; min-height: min(56vw, 20rem); }
.stage canvas { position: absolute; inset: 0; width: 100%; height: 100%; touch-action: pan-y; cursor: grab; }
.stage canvas:active { cursor: grabbing; }
.stage canvas:focus-visible { outline-offset: -2px; }
.stage .alert { position: absolute; inset: 40% auto auto 50%; translate: -50%; }
.overlay { position: absolute; inset: 0; container-type: size; pointer-events: none; }

/* This box covers just the scene, which is 144 cells by 80, as in picture/layout.stet. */
.labels {
  --cell: min(100cqw / 144, 100cqh / 80);
  position: absolute; inset: 0; margin: auto;
  width: calc(144 * var(--cell)); height: calc(80 * var(--cell));
  font-size: max(1.5 * var(--cell), 9px); line-height: 1.25; font-variant-numeric: tabular-nums;
  color: #8fa1bd;
}
.labels > div { position: absolute; translate: -50% -50%; white-space: nowrap; text-align: center; }
.labels .mark { padding: 0.2em 0.9em; border-radius: 1em; font-size: 1.15em; font-weight: 600; color: #06121f; background: var(--speck, #d9f3ff); }
/* It's centered on its piece, but stays a cell inside the scene, which runs from -12 to 132. */
.labels .mark { translate: clamp((-11 - var(--middle)) * var(--cell), -50%, (131 - var(--middle)) * var(--cell) - 100%) -50%; }
.labels .unmet { font-weight: 400; color: var(--speck, #8fa1bd); background: none; }
.labels .limit, .labels b { color: #d9f3ff; }
.labels .caption, .labels .kept { translate: -50% 0; }
.labels .limit { translate: -100% -50%; }
.labels .end-mark { translate: 0; }
.labels .end-mark + .end-mark { translate: -100% 0; }
.labels .count { translate: 0 -50%; line-height: 1; }
.labels .count::before { content: ""; position: absolute; top: 50%; right: calc(100% + 0.5 * var(--cell)); width: calc(121.5 * var(--cell)); border-top: 1px solid #8fa1bd40; }
.labels .keys { display: none; color: #ffd9b0; }
.labels .hint { padding: 0.1em 0.7em; border-radius: 1em; font-size: 1.15em; background: #0b0f1a; }
.labels .aim { font-size: 1.5em; }
canvas:focus-visible + .overlay .keys { display: block; }
.labels em { color: #ffc46b; }

main > footer { display: grid; gap: 0.6rem; padding: 0.7rem 1.5rem 0.9rem; border-top: 1px solid #1a2233; background: #0b0f1a; }
.controls { display: flex; flex-wrap: wrap; justify-content: center; align-items: end; gap: 0.75rem 1.75rem; }
.control { display: grid; gap: 0.25rem; font-size: 0.8rem; font-weight: 400; color: #a5b4cc; }
.control b:not(.danger) { color: #eef5ff; }
label.control { width: 9rem; }
/* A slider jumps to a finger as soon as that lands, so the finger mustn't go on to scroll. */
.control input { height: 2rem; touch-action: none; }
.controls .row { justify-content: center; }
.controls .row label { margin-inline-end: 0.75rem; }
.coach { margin: 0; text-align: center; font-size: 1rem; color: #ffd9b0; }

/* These colors match picture/paint.stet's. */
.copper, [data-alone=copper] { --speck: #2ee6b0; }
.gallium, [data-alone=gallium] { --speck: #ff62d0; }
.boron, [data-alone=boron] { --speck: #ffe23e; }
.legend { display: flex; flex-wrap: wrap; align-items: center; gap: 0.25rem; margin-inline-start: auto; font-variant-numeric: tabular-nums; }
.tally { display: grid; min-width: 7.5rem; line-height: 1.25; color: #a5b4cc; }
.entry { display: grid; grid-template-columns: auto 1fr; align-items: center; gap: 0 0.5rem; width: 8.75rem; padding: 0.25rem 0.6rem; border-radius: 0.5rem; line-height: 1.25; text-align: start; white-space: nowrap; }
.entry .dot { grid-row: span 2; width: 0.6rem; height: 0.6rem; border-radius: 50%; background: var(--speck); box-shadow: 0 0 0.6rem var(--speck); }
.entry:hover { background: #141b2c; }
.entry[aria-pressed=true] { box-shadow: inset 0 0 0 1px var(--speck); }
.entry small { color: #8fa1bd; }

.formula { white-space: nowrap; }

dialog.notebook { width: min(66rem, 100vw - 1rem); max-width: none; font-variant-numeric: tabular-nums; }
.notebook p { margin: 0; }
.notebook h2 { flex: 1; margin: 0; white-space: nowrap; }
.notebook .segmented { align-self: start; }
.readings { max-height: max(14rem, 100dvh - 35rem); }
.plot { display: flex; flex-wrap: wrap; align-items: center; gap: 0.5rem 2rem; margin: 0; }
.plot > svg { flex: 1 1 20rem; min-width: 0; max-width: 28rem; }
.plot figcaption { flex: 1 1 18rem; }
.plot path { fill: none; stroke: var(--series); stroke-width: 1.3; stroke-linejoin: round; }
.plot .curve { stroke-dasharray: 5 4; }
.plot text { font-size: 12px; fill: #a5b4cc; text-anchor: middle; dominant-baseline: central; }
.plot .level { text-anchor: end; }
.axes line { stroke: #ffffff1c; }
.axes .edge { stroke: #8fa1bd; stroke-width: 1; }
.series-0 { --series: #ffb066; }
.series-1 { --series: #6cc6ff; }
.series-2 { --series: #e9ddff; }
.key { display: grid; gap: 0.75rem; margin: 0; padding: 0; font-size: 0.875rem; }
.key li { display: grid; grid-template-columns: 2rem 1fr; align-items: center; gap: 0 0.5rem; margin: 0; }
.key li > :not(svg) { grid-column: 2; }
.key b { color: var(--series); }

/* Where the table won't fit, the dialog is narrow enough for its rows to be cards. Their figures go
   side by side, to keep them short. */
@media (max-width: 65rem) {
  dialog.notebook { width: min(49rem, 100vw - 1rem); }
  .readings { max-height: 60dvh; }
  .readings tbody tr:has(input) { display: grid; grid-template-columns: repeat(auto-fill, minmax(4rem, 1fr)); gap: 0.1rem 0.25rem; }
  .readings tr::before, .readings tr::after { content: none; }
  .readings td:has(input), .readings td:has(input) ~ td { display: block; padding: 0; }
  .readings td::before { display: block; position: static; float: none; margin: 0; width: auto; font-size: 0.75rem; }
  .readings td:is(:first-child, :last-child) { grid-column: 1 / -1; }
}

/* The labels stop shrinking at 9px, so a small picture needs room beside it and below it for them. */
@media (max-width: 30rem) {
  .stage { margin-left: calc(42px - 8.75vw); }
  .labels .kept { letter-spacing: -0.04em; }
}
@media (max-width: 50rem), (max-height: 36rem) { .stage { margin-bottom: 16px; } }

/* On a phone the coach always has room for its longest sentence, so that the picture keeps still. */
@media (max-width: 50rem) {
  main > header, main > footer { padding-inline: 0.75rem; }
  main > header { position: relative; justify-content: space-between; column-gap: 0; }
  h1 { font-size: 1.2rem; }
  .legend { width: 100%; justify-content: center; gap: 0; }
  .open-notebook { position: absolute; inset: auto 0.75rem 0.25rem auto; }
  .tally { order: 1; display: flex; align-items: baseline; gap: 0.5rem; width: 100%; padding-block: 0.4rem; font-size: 0.8rem; }
  .entry { width: 33%; padding-inline: 0.35rem; font-size: 0.8rem; }
  .coach { min-height: 2lh; font-size: 0.85rem; }
  .controls { column-gap: 1rem; }
  dialog.notebook { padding: 0.75rem; }
  .notebook .row { justify-content: end; }
  .plot text { font-size: 14px; }
}

/* Here a count needs the whole width of its entry, so it runs under the dot. */
@media (max-width: 30rem) {
  .entry { column-gap: 0.25rem; padding-inline: 0.25rem; font-size: min(0.75rem, 3.5vw); }
  .entry .dot { grid-row: auto; }
  .entry small { grid-column: span 2; font-size: min(0.7rem, 3.25vw); }
}
