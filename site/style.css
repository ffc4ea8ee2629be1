@import "stet/look";

@palette { color: #0b7d74; gray: warm }

:root {
  --font-heading: "Iowan Old Style", "Palatino Linotype", Palatino, Georgia, serif;
  --paper: light-dark(#f6f1e7, #151413);
  --sheet: light-dark(#fffefb, #201e1c);

  /* These fill the days, so each has to be a background that text can be read on. */
  --work: light-dark(#f7f4ed, #2f2c29);
  --rest: light-dark(#e6e0d3, #171615);
  --holiday: light-dark(#ffd15c, #84620a);
  --vacation: light-dark(#5ccfbf, #0d746a);
  --sick: light-dark(#c8b5f4, #5f48a3);
  --family: light-dark(#f8b0d0, #973b66);
  --unpaid: light-dark(#a3c6f3, #335e96);
  --overdrawn-fill: light-dark(#ff8f85, #b02a20);

  --overdrawn: light-dark(#c2261b, #ff8f85);
  --expiring: light-dark(#b4530a, #ffab5c);
}

html, body { background: var(--paper) }

.app { max-width: 1640px; margin-inline: auto; padding: 0 20px 24px }

.top { display: flex; flex-wrap: wrap; align-items: center; gap: 8px 24px; padding-block: 12px }
.top h1 { display: flex; align-items: center; gap: 8px; margin: 0; font-size: 1.55rem }
.top h1 svg { color: #e9a100 }
.year-picker { display: flex; align-items: center; gap: 2px }
.year-picker h2 { margin: 0; color: var(--primary-text); font-size: 1.55rem }

main { display: grid; grid-template-columns: minmax(0, 1fr) 360px; gap: 16px }

.board, .panel, .panel > div {
  container-type: inline-size;
  display: grid;
  grid-template-columns: minmax(0, 1fr);
  gap: 10px;
  padding: 14px 18px;
  border: 1px solid var(--border);
  border-radius: 14px;
  background: var(--sheet);
}

.panel > div { display: contents }
.overview > a { display: none; font-size: 0.85rem }

.swatch { display: inline-block; flex: none; width: 12px; height: 12px; border-radius: 4px }
.swatch.vacation { background: var(--vacation) }
.swatch.holiday { background: var(--holiday) }
.swatch.suggested { border: 1px dashed var(--primary-text) }
.swatch.expiry { border-radius: 0; background: linear-gradient(45deg, var(--work) 50%, var(--expiring) 50%) }
.swatch.overdrawn { background: var(--overdrawn-fill) }
.swatch.sick { background: var(--sick) }
.swatch.family { background: var(--family) }
.swatch.unpaid { background: var(--unpaid) }

.actions { display: flex; flex-wrap: wrap; align-items: center; gap: 4px; margin-inline-start: auto }
.make-mine { background: var(--holiday); font-weight: 600 }
.example { margin-inline-end: 6px; color: var(--muted-foreground); font-style: italic }

.wide-dialog { width: min(640px, 100vw - 24px); max-width: none }

.fields { display: flex; flex-flow: row wrap; align-items: end; gap: 6px 10px; margin: 0; padding: 0; border: 0 }
.fields legend { margin-bottom: 4px; padding: 0; color: var(--primary-text); font-weight: 700 }
.fields label { flex: 1 1 120px; min-width: 0; font-size: 0.85rem }
.fields label.double { flex: 2 1 240px }
.fields :is(input:not([type="checkbox"]), select) { width: 100%; min-width: 0 }
.fields > small { flex-basis: 100%; color: var(--muted-foreground) }
.fields.week { display: grid; grid-template-columns: repeat(auto-fill, minmax(120px, 1fr)) }
.fields .off { background-color: var(--rest) }

.statement, .statement :is(table, tr, th, td) { background: var(--sheet) }
.statement td { height: auto; padding-block: 6px }
.other-leave { display: flex; flex-wrap: wrap; gap: 4px 12px; margin: 0; padding: 0; font-size: 0.8rem }
.other-leave li { display: flex; align-items: center; gap: 5px; margin: 0 }

.legend { display: flex; flex-wrap: wrap; align-items: center; gap: 2px 14px }
.legend h3 { margin: 0 auto 0 0; font-size: 0.95rem }
.legend > span { display: flex; align-items: center; gap: 5px; color: var(--muted-foreground); font-size: 0.78rem }

.details { display: grid; grid: auto-flow max-content / minmax(0, 1fr); gap: 10px; margin: 0 -10px; padding: 4px 10px }

/* Beside the calendar, the panel is as tall as it is, and scrolls by itself. */
@media screen and (width >= 1200px) {
  .panel { container-type: size; grid-template-rows: auto auto auto minmax(40%, 1fr) }
  .details, .notices { overflow-y: auto }
}

@media print, (width < 1200px) {
  main { grid-template-columns: minmax(0, 1fr) }
}

/* Months that wrap into weeks are a long way to scroll, so the panel comes apart. Its figures go
   before the calendar, with a link to its lists, which stay after it. */
@media screen and (width < 840px) {
  .panel { display: contents }
  .panel > div { display: grid }
  .overview { order: -1 }
  .overview > a { display: block }
}

@media screen and (width < 600px) {
  .app { padding-inline: 8px }
  .top { justify-content: space-between; gap: 4px }
  .top h1, .year-picker h2 { font-size: 1.2rem }
  .actions { justify-content: space-between; gap: 0; width: 100% }
  .actions > button { gap: 4px; padding-inline: 5px; font-size: 0.78rem }
  .example, .legend h3 { width: 100%; margin-bottom: 4px }
  .legend { column-gap: 8px }
  .legend > span { font-size: 0.7rem }
  .board, .panel > div { padding-inline: 12px }
}

/* A title such as "2027–28" has to fit beside the page's name. */
@media screen and (width < 360px) {
  .top h1, .year-picker h2 { font-size: 1.1rem }
}

@page { size: landscape }

@media print {
  html, body { background: none; print-color-adjust: exact }
  .actions, .year-picker button, .panel, .app > .alert { display: none }
  .app { padding-bottom: 0 }
  .top { padding-block: 0 6px }

  /* A4 has 655px to spare under the title. The board takes 641, and more for the chart's labels,
     so it shrinks to fit if those stack up. */
  .board { padding-block: 8px; zoom: min(1, 655 / (641 + var(--label-room))) }
}
