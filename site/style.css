@import "stet/look";
@palette { color: #e8b545; gray: warm }

:root { --font-heading: Georgia, "Times New Roman", serif; --font-size: 14px; }
body { margin: 0; }

main { display: grid; grid-template: 100dvh / minmax(0, 1fr) 340px; background: #261b16; }
canvas { width: 100%; height: 100%; touch-action: none; cursor: pointer; outline-offset: -2px; }
canvas:active { cursor: grabbing; }

aside { display: flex; flex-direction: column; gap: 14px; padding: 20px; overflow-y: auto; }
aside > * { flex: none; }
aside p { margin: 0; color: var(--muted-foreground); }
h1 { margin: 0 0 6px; font-size: 29px; color: #f6d68c; }

.score { display: grid; grid-template-columns: 1fr auto; gap: 6px; align-items: baseline; font-variant-numeric: tabular-nums; }
.score h2 { margin: 0; font-size: 22px; font-style: italic; }
.score p:last-child { text-align: end; }
.gauge { grid-column: 1 / -1; position: relative; height: 10px; border-radius: 5px; background: #ffffff1c; }
.gauge .filled { height: 100%; border-radius: inherit; background: #7fc9a8; transition: width 1s, background 1s; }
.gauge.is-short .filled { background: #e8707f; }
.gauge .goal { position: absolute; inset-block: -3px; width: 2px; background: white; }

.job { grid-template-columns: auto auto; }
.job h2 { font-size: 20px; }
.job p:nth-child(2) { text-align: end; color: inherit; font-weight: 600; }
.cook, .verdict { display: grid; gap: 8px; }
.cook { padding: 12px; border-radius: 8px; background: #0000004d; }
.cook p { color: inherit; }
.verdict { scroll-margin: 16px; }
.verdict header { display: flex; justify-content: space-between; align-items: center; }
.verdict h3 { margin: 0; font-size: 17px; }
.verdict .row { --gap: 6px; }
.stars, .stars span { display: inline-flex; color: #9a8c80; }
.stars svg { width: 20px; height: 20px; }
.stars .is-earned svg { color: #f6d68c; fill: currentColor; }

.jobs ol { display: grid; gap: 6px; margin: 0; padding: 0; }
.jobs li { display: grid; grid-template-columns: 1fr auto auto; gap: 10px; align-items: center; margin: 0; }
.jobs li button { justify-content: start; min-height: 38px; }

.supplies { display: grid; gap: 6px; }
.supplies .segmented { display: grid; grid-template-columns: 1fr 1fr; width: 100%; }
.supplies button { min-height: 38px; }
button[aria-pressed="true"] { color: #261b16; background: #f6d68c; }
details ul { margin: 6px 0 0; padding-inline-start: 18px; font-size: 13px; color: var(--muted-foreground); }

/* These keep to one row wherever there's room. */
aside > footer.row { --gap: 4px; }
aside > footer button.small { padding-inline: 8px 6px; }

.news { display: grid; gap: 4px; margin: 0; padding: 0; }
.news li { display: flex; gap: 8px; align-items: center; margin: 0; }
.news svg { color: #f6d68c; }

.books, .books :is(table, tr, th, td) { background: none; }
.books :is(th, td) { height: auto; padding: 5px 4px; font-size: 13px; }
.dirt::before { content: ""; display: inline-block; width: 10px; height: 10px; margin-inline-end: 6px; border-radius: 50%; background: var(--dirt); box-shadow: 0 0 0 1px #fff6; }
.dirt-jam { --dirt: #d82a56; }
.dirt-soot { --dirt: #3a3a44; }
.dirt-blue_paint { --dirt: #1f8ce4; }
.dirt-yellow_paint { --dirt: #f7d618; }

/* The panel goes under the kitchen, and keeps enough of the window for a finger to scroll by. In a
   job it keeps enough to show Begin, unless the kitchen would then be too small to play in. */
@media (max-aspect-ratio: 1), (width < 545px) {
  main { --kept: 64px; grid-template: min(78vw, max(100dvh - var(--kept), 176px)) auto / minmax(0, 1fr); min-height: 100dvh; }
  main:has(.job) { --kept: 352px; }
  aside:has(.job) { gap: 10px; padding-top: 12px; }
  aside:has(.job) > header { order: 1; }
}
