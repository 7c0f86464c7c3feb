@import "stet/look";
@palette { color: #3fd9c0; gray: cool }

/* The three stains match those in src/palette.stet. */
:root {
  --min-d: #3fe3c8;
  --min-e: #ff6b9a;
  --wall: #ffce6b;
  --bench: #060911;
  --rule: #1b2436;
  --font-size: 14px;
}

html, body { margin: 0; background: var(--bench); }
.min_d, .tool-pour_min_d svg { color: var(--min-d); }
.min_e, .tool-pour_min_e svg { color: var(--min-e); }
.wall { color: var(--wall); }

.lab {
  display: grid;
  grid-template: "bench header" auto "bench notes" minmax(0, 1fr) / minmax(0, 1fr) 21rem;
  height: 100dvh;
  background: var(--bench);
}

.lab > header { grid-area: header; padding: 0.8rem 1.2rem 0.6rem 0.8rem; }
.lab > header p { margin: 0.4rem 0 0; color: var(--muted-foreground); }
h1 { margin: 0; font: 400 1.55rem/1.2 Georgia, "Times New Roman", serif; }
h2 { margin: 0; font-size: 0.9rem; font-weight: 600; }

.bench { grid-area: bench; display: grid; grid-template: minmax(0, 1fr) auto auto auto / minmax(0, 1fr); padding: 0.5rem 0.5rem 0.8rem; }
canvas { grid-area: 1 / 1; width: 100%; height: 100%; touch-action: none; cursor: crosshair; }
.numbers { grid-area: 1 / 1; position: relative; contain: strict; pointer-events: none; user-select: none; }
.numbers span { position: absolute; translate: -50% -50%; padding: 0 0.3em; border-radius: 1em; font-size: 0.78rem; font-weight: 600; line-height: 1.25; color: white; background: rgb(6 9 17 / 0.6); }
#dish-keys { z-index: 1; grid-area: 1 / 1; place-self: start center; margin: 1.2rem; padding: 0.3rem 0.8rem; border-radius: 1rem; background: var(--bench); pointer-events: none; }
canvas:not(:focus-visible) + #dish-keys { visibility: hidden; }
.key { display: flex; flex-wrap: wrap; justify-content: center; align-items: center; gap: 0 0.5rem; font-size: 0.78rem; line-height: 1.3; }
.key.unused { visibility: hidden; }
.key svg { width: 7rem; height: 0.6rem; shape-rendering: crispEdges; }
.key p { margin: 0; text-align: center; color: var(--muted-foreground); }
.hint { margin: 0.2rem 0 0.6rem; text-align: center; color: var(--muted-foreground); }

/* The last column keeps room for "Undo rinse". Otherwise the hint could wrap when that comes, and
   the dish would change size. */
.hint-row { display: grid; grid-template-columns: 1fr auto minmax(7.5rem, 1fr); align-items: center; }
.hint-row .hint { grid-column: 2; }
.hint-row button { justify-self: start; margin: 0 0 0.4rem 0.6rem; white-space: nowrap; }
.toolbar { display: flex; flex-wrap: wrap; justify-content: center; gap: 0.5rem 1rem; }

aside { grid-area: notes; overflow-y: auto; padding: 0 1.2rem 0 0.8rem; }
aside section { display: grid; gap: 0.4rem; padding: 0.55rem 0; border-top: 1px solid var(--rule); }
.slides { display: flex; flex-wrap: wrap; gap: 0.35rem; }
aside p, figure { margin: 0; }
h2, .tally p { display: flex; justify-content: space-between; align-items: baseline; gap: 0.5rem; }
h2 small, figcaption, .tally .muted, .shares, .lineage { font-size: 0.86rem; font-weight: 400; color: var(--muted-foreground); }

/* These change many times a second, and mustn't move what's around them. */
.tally, .shares, .lineage { font-variant-numeric: tabular-nums; }
.tally .dose { margin-inline-end: auto; font-size: 0.78rem; }
.dose + span { white-space: nowrap; }
aside .lineage { margin-top: -0.35rem; }
.status-line { min-height: 2lh; }

figure svg { display: block; width: 100%; border-bottom: 1px solid var(--rule); }
figcaption { margin-top: 0.15rem; text-align: start; }
.bars rect { fill: #1d5f70; }
.bars .lowest { fill: var(--wall); }
.bars line { stroke: var(--wall); stroke-dasharray: 3 3; opacity: 0.7; }
.pulse polyline { fill: none; stroke: currentColor; stroke-width: 1.5; stroke-linejoin: round; }

.gauge { height: 5px; margin: 2px 0; border-radius: 3px; overflow: hidden; background: color-mix(in srgb, currentColor 22%, transparent); }
.gauge div { height: 100%; background: currentColor; }
.flasks { display: grid; grid-template-columns: 1fr 1fr; gap: 1rem; }

/* The record fills what's left of the column, and its seven columns are squeezed to fit. */
aside:has(.record) { display: flex; flex-direction: column; }
aside .record { flex: 1; display: flex; flex-direction: column; }
.record header { display: flex; justify-content: space-between; align-items: center; }
.record .rows { flex: 1 0 9rem; contain: size; margin: 0; padding: 0; }
.record table { table-layout: auto; width: 100%; min-width: 0; }
.record :is(th, td) { width: auto; height: auto; padding: 0.2rem 0.15rem; font-size: 0.72rem; line-height: 1.25; background: var(--bench); }
.record th, .record th * { white-space: normal; font-size: 0.72rem; }
.chart { flex: none; width: 100%; max-height: 9.5rem; }
.chart text { font-size: 11px; fill: var(--muted-foreground); }
.chart .axis { fill: var(--foreground); }
.chart line { stroke: #2a3650; }
.chart rect { fill: var(--wall); opacity: 0.1; }
.chart circle { fill: #8fb4ff; opacity: 0.8; }
.chart .near { fill: var(--wall); }

/* Some hints need two lines here, and the dish mustn't change size from one to the next. */
@media (width < 60rem) {
  .hint { align-content: center; min-height: 3em; }
}

@media (max-width: 50rem) {
  .lab { grid-template: "header" "bench" "notes" / minmax(0, 1fr); height: auto; }
  .lab > header { padding: 0.8rem 1rem 0.2rem; }
  .bench { --scale: 1; grid-template-rows: calc(max(14rem, 100dvh - 19.25rem) * var(--scale)) auto auto auto; }
  canvas, .numbers { width: calc(100% * var(--scale)); justify-self: center; }
  .toolbar button { padding-inline: 0.55rem; }
  aside { padding: 0 1rem; }

  /* Here the dish's height is fixed, so the hint only makes room while the button is there. */
  .hint-row { grid-template-columns: 1fr auto 1fr; }
  .hint-row:has(button) .hint { min-height: 2.625rem; font-size: 0.78rem; line-height: 1.1; }

  /* The open record scrolls under a smaller dish. That keeps its proportions, and so its shape. */
  .lab:has(.record) { grid-template: "bench" auto "notes" minmax(0, 1fr) / minmax(0, 1fr); height: 100dvh; }
  .lab:has(.record) :is(.lab > header, .key.unused) { display: none; }
  .lab:has(.record) .bench { --scale: 0.6; padding-bottom: 0.4rem; }
  .lab:has(.record) .hint { min-height: 0; margin-bottom: 0.3rem; font-size: 0.78rem; }
  .lab:has(.record) .numbers span { padding: 0 0.15em; font-size: 0.66rem; }
  aside .record { order: -1; flex: 1 0 100%; gap: 0.3rem; padding: 0.4rem 0; box-sizing: border-box; }
  .record .summary { font-size: 0.78rem; line-height: 1.3; }
  .chart { max-height: clamp(7.5rem, 19dvh, 9.5rem); }
}

@media (max-width: 24.25rem) {
  .toolbar { column-gap: 0.4rem; }
  .toolbar button { padding-inline: 0.35rem; gap: 0.2rem; font-size: 0.78rem; }
}
