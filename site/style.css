@import "stet/look";

@palette { color: #6fc3ff; gray: cool }

/* Each part of the page has a section, which ends with what's different for it in a small window. */

:root { --font-size: 14px; --radius: 8px; --label-color: #c3c7e6; }

/* ## The page */

html, body { height: 100%; overflow: hidden; background: #0d0e24; }

/* The controls have the height that the panel leaves. */
main { position: fixed; inset: 12px; display: grid; grid-template: minmax(0, auto) minmax(0, 1fr) / 100%; gap: 2px; }
canvas { position: fixed; inset: 0; width: 100%; height: 100%; touch-action: none; cursor: crosshair; }

.glass {
  color: #f2f3ff;
  background: rgb(11 12 32 / 0.84);
  backdrop-filter: blur(14px);
  border: 1px solid rgb(255 255 255 / 0.12);
  border-radius: 14px;
  box-shadow: 0 6px 24px rgb(0 0 20 / 0.35);
}

.notice { position: fixed; top: 50%; left: 50%; translate: -50% -50%; padding: 16px 24px; }

@media (max-width: 640px), (max-height: 400px) {
  main { inset: 6px; }
}

/* ## The panel */

.readings { position: relative; align-self: start; width: 284px; padding: 10px 14px; pointer-events: none; }
.readings h1 { margin: 0; font: 500 18px/1.3 Georgia, "Times New Roman", serif; letter-spacing: 0.01em; }
.readings dl { display: grid; grid-template-columns: 1fr auto; gap: 1px 10px; margin: 8px 0 0; font-size: 12.5px; }
.readings dt { margin: 0; font-size: inherit; font-weight: 400; color: var(--label-color); }
.readings dd { margin: 0; text-align: right; font-variant-numeric: tabular-nums; }
.readings .equal { font-weight: 600; color: #b8ffd9; }
.readings .up { color: #ffdd59; }
.readings .down { color: #6ce1ff; }
.readings .loop { padding-top: 8px; border-top: 1px solid rgb(255 255 255 / 0.12); }

.standings { display: flex; height: 8px; margin-top: 8px; overflow: hidden; border-radius: 4px; background: rgb(255 255 255 / 0.1); }
.standings span { flex: none; transition: width 250ms linear; }

/* A part of the bar, or a terrace in the side view, has its defect's tint. The page sets --hue. */
.tinted { --tint: oklch(0.7 0.15 var(--hue)); background-color: var(--tint); fill: var(--tint); }

@media (max-width: 640px) {
  .readings { width: auto; }
}

/* A phone has a small panel, whichever way up it is. */
@media (max-width: 640px), (max-height: 400px) {
  .readings { padding: 6px 12px; }
  .readings h1 { font-size: 15px; }
  .readings dl { margin-top: 4px; font-size: 11px; line-height: 1.3; }
  .standings { height: 5px; margin-top: 4px; }
}

/* ## The ruler's part of the panel */

.readings .ruler { margin-top: 8px; border-top: 1px solid rgb(255 255 255 / 0.12); }

.progress { display: flex; align-items: center; gap: 8px; margin: 6px 0 0; font-size: 12.5px; white-space: nowrap; font-variant-numeric: tabular-nums; color: #ffb3c1; }
.progress progress { flex: 1; min-width: 0; }

.side-view { display: grid; grid-template: auto 64px auto / auto minmax(0, 1fr); gap: 0 5px; margin: 6px 0 0; font-size: 11px; line-height: 1.3; font-variant-numeric: tabular-nums; }
.side-view figcaption { grid-column: 1 / -1; margin: 0; font-size: inherit; color: var(--label-color); }
.side-view svg { width: 100%; height: 100%; box-shadow: -1px 1px rgb(255 255 255 / 0.35); }
.side-view rect { shape-rendering: crispEdges; }
.side-view .untinted { fill: #33446b; }
.side-view :is(line, polyline) { fill: none; stroke: #fff; stroke-width: 1.25; vector-effect: non-scaling-stroke; }
.side-view line { stroke-width: 1; stroke-opacity: 0.4; stroke-dasharray: 2 3; }
.heights { display: grid; grid-template-rows: 100%; min-width: 1.8em; justify-items: end; align-items: start; }
.heights span { grid-area: 1 / 1; position: relative; translate: 0 -50%; }
.distances { grid-column: 2; display: flex; justify-content: space-between; white-space: nowrap; }
.distances :nth-child(2) { color: var(--label-color); }

/* Where height is scarce, the side view goes beside the ruler's figures. */
@media (max-width: 640px), (max-height: 620px) {
  .readings .ruler { display: grid; grid-template-columns: minmax(7.75rem, max-content) minmax(0, 1fr); gap: 0 10px; margin-top: 4px; }
  .readings .ruler dl { gap: 1px 4px; font-size: 11px; white-space: nowrap; }
  .side-view { margin-top: 4px; }
  .progress { grid-column: 1 / -1; margin-top: 2px; font-size: 11px; }

  /* On its side, a phone only has room for all that beside the rest of the panel, which widens. */
  @media (max-height: 620px) and (min-width: 560px) {
    .readings:has(.ruler) { display: grid; grid-template: auto auto auto 1fr / 12.25rem minmax(0, 1fr); gap: 0 14px; width: min(100vw - 24px, 42rem); }
    .readings:has(.ruler) h1 { font-size: 15px; }
    .readings:has(.ruler) dl { font-size: 11px; line-height: 1.3; }
    .readings .ruler { grid-area: 1 / 2 / -1; align-content: start; margin: 0; border: 0; }
  }
}

/* ## The hint */

/* The hint's room is the first thing to shrink, and the hint is then left out. A query can't read a
   variable, so the room's full height is kept as its line height. */
.hint-room { container: hint-room / size; width: 100%; line-height: 29px; height: 1lh; display: flex; align-items: flex-end; justify-content: center; }
.hint { margin: 0; padding: 3px 12px; border-radius: 12px; font-size: min(1em, 2.2vw); line-height: 1.43; text-align: center; color: #f2f3ff; background: rgb(11 12 32 / 0.78); }
@container hint-room (height < 1lh) { .hint { display: none; } }

@media (max-width: 640px) {
  .hint-room { line-height: 42px; }
  .hint { font-size: 12px; }
}

/* ## The controls */

/* The space beside the bar still belongs to the crystal. */
.controls { position: relative; align-self: end; max-height: 100%; display: flex; flex-direction: column; align-items: center; justify-content: flex-end; gap: 6px; pointer-events: none; }
.bar { flex: none; display: flex; flex-wrap: wrap; align-items: center; justify-content: center; gap: 6px 9px; padding: 6px 8px; pointer-events: auto; }
.tools, .choices, .playback { display: flex; align-items: center; }
.choices { gap: 4px; }
.playback { gap: 1px; }

.tools button { display: grid; justify-items: center; gap: 2px; min-width: 50px; padding: 6px 7px 4px; border-radius: 9px; font-size: 11.5px; white-space: nowrap; color: var(--label-color); }
.tools button svg { width: 20px; height: 20px; }
.tools button:hover { background: rgb(255 255 255 / 0.08); }
.tools button:disabled { opacity: 0.45; background: none; }
.tools .recording { color: #ffb3c1; }
.bar button[aria-pressed="true"] { color: #0b0c20; background: #e9ecff; }

.supply { width: 130px; gap: 0; font-size: 12px; color: var(--label-color); }
.supply b { float: right; color: #f2f3ff; }
.clouds { display: flex; flex-direction: column; align-items: center; gap: 4px; padding: 6px 0 4px; font-size: 11.5px; font-weight: 400; color: var(--label-color); }
.clouds input { margin: 2px 0 0; }
.choices > select, .choices > button { width: auto; background-color: rgb(255 255 255 / 0.06); }

@media (max-width: 640px) {
  .bar { gap: 2px min(10px, 8vw - 22px); padding: 4px; }
  .tools button { min-width: min(44px, 11vw); padding-inline: min(5px, 4vw - 11px); font-size: 10.5px; }
  .supply { width: min(130px, 24vw); }
  .playback { gap: 0; }
  .playback button { min-width: 0; max-width: 40px; }
  .clouds { font-size: 10.5px; }
  .choices, .records { order: 1; }
}

/* ## Messages */

/* They go at the top, as far as they can be from the controls, and beside the panel. */
.toasts { --toasts-inset: 4px 12px auto auto; width: min(27rem, 100vw - 320px); }
.toast { padding-block: 5px; }

@media (max-width: 640px) {
  .toasts { --toasts-inset: 0 6px auto; width: auto; }
  .toast { font-size: 13px; }

  /* A phone has no room beside the panel, but it has some below unless it's on its side. */
  @media (min-height: 560px) {
    .readings { anchor-name: --readings; }
    @supports (top: anchor(bottom)) {
      .toasts { position-anchor: --readings; --toasts-inset: anchor(bottom) 6px auto; }
    }
  }
}

/* ## The notebook */

.notebook { width: 56rem; max-width: calc(100vw - 1rem); }
.notebook h2 small { margin-left: 6px; font-size: 12.5px; font-weight: 400; color: var(--label-color); }
.pages { display: grid; grid-template-columns: minmax(0, 4fr) minmax(0, 5fr); gap: 8px 20px; align-items: start; }
.rows { max-height: max(8rem, 100dvh - 15rem); }
.rows table { font-size: 13px; }
.rows tr > :is(th, td) { height: auto; padding: 2px 5px; }
.rows th, .rows th * { white-space: normal; }
.plot { margin: 0; }
.plot > svg { display: block; width: 100%; }
.plot line { stroke: rgb(255 255 255 / 0.1); }
.plot polyline { fill: none; stroke: var(--label-color); }
.plot text { font-size: 11.5px; fill: var(--label-color); text-anchor: middle; dominant-baseline: central; }
.plot .rate { text-anchor: end; }
.plot figcaption { display: flex; flex-wrap: wrap; justify-content: center; gap: 0 10px; font-size: 11.5px; color: var(--label-color); }
.plot figcaption span { display: flex; align-items: center; gap: 3px; }
.plot figcaption svg { width: 14px; height: 14px; }
.point { fill: currentColor; stroke: currentColor; stroke-width: 1.5; color: #6fc3ff; }
.point.triangle { color: #ffb86b; }
.point.rectangle { color: #b8ffd9; }
.point.cloudy { fill: none; }

@media (max-width: 640px) {
  .notebook { padding: 12px; }
  .pages { grid-template-columns: minmax(0, 1fr); }
  .plot { width: min(100%, 24rem); margin-inline: auto; }
  .rows { max-height: max(8rem, 100dvh - 29rem); }
  .rows table { font-size: 12px; }
  .rows tr > :is(th, td) { padding-inline: 3px; }
}

/* ## The help */

.help { width: 46rem; max-width: calc(100vw - 2rem); }
.help h2 { outline: none; }
.help p { margin: 0 0 0.7em; color: inherit; }
.help .shortcuts { display: block; columns: 3 9rem; column-gap: 2rem; }
