@import "stet/look";

@palette { color: #0b7d74; gray: warm }

:root {
  --font-heading: "Iowan Old Style", "Palatino Linotype", Palatino, Georgia, serif;
  --paper: light-dark(#f6f1e7, #151413);
  --sheet: light-dark(#fffefb, #201e1c);

  /* These fill the days, so each has to be a background that text can be read on. */
  --work: light-dark(#f7f4ed, #2f2c29);
  --rest: light-dark(#e6e0d3, #171615);
  --holiday: light-dark(#ffd15c, #84620a);
  --vacation: light-dark(#5ccfbf, #0d746a);
  --sick: light-dark(#c8b5f4, #5f48a3);
  --family: light-dark(#f8b0d0, #973b66);
  --unpaid: light-dark(#a3c6f3, #335e96);
  --overdrawn-fill: light-dark(#ff8f85, #b02a20);

  --overdrawn: light-dark(#c2261b, #ff8f85);
  --expiring: light-dark(#b4530a, #ffab5c);
}

html, body { background: var(--paper) }

.app { max-width: 1640px; margin-inline: auto; padding: 0 20px 24px }

.top { display: flex; flex-wrap: wrap; align-items: center; gap: 8px 24px; padding-block: 12px }
.top h1 { display: flex; align-items: center; gap: 8px; margin: 0; font-size: 1.55rem }
.top h1 svg { color: #e9a100 }
.year-picker { display: flex; align-items: center; gap: 2px }
.year-picker h2 { margin: 0; color: var(--primary-text); font-size: 1.55rem }

main { display: grid; grid-template-columns: minmax(0, 1fr) 360px; align-items: start; gap: 16px }

.board, .panel {
  container-type: inline-size;
  display: grid;
  grid-template-columns: minmax(0, 1fr);
  gap: 10px;
  padding: 14px 18px;
  border: 1px solid var(--border);
  border-radius: 14px;
  background: var(--sheet);
}

.swatch { display: inline-block; flex: none; width: 12px; height: 12px; border-radius: 4px }
.swatch.vacation { background: var(--vacation) }
.swatch.sick { background: var(--sick) }
.swatch.family { background: var(--family) }
.swatch.unpaid { background: var(--unpaid) }

.actions { display: flex; flex-wrap: wrap; align-items: center; gap: 4px; margin-inline-start: auto }
.example { margin-inline-end: 6px; color: var(--muted-foreground); font-style: italic }

.wide-dialog { width: min(640px, 100vw - 24px); max-width: none }

.fields { display: flex; flex-flow: row wrap; align-items: end; gap: 6px 10px; margin: 0; padding: 0; border: 0 }
.fields legend { margin-bottom: 4px; padding: 0; color: var(--primary-text); font-weight: 700 }
.fields label { flex: 1 1 120px; min-width: 0; font-size: 0.85rem }
.fields label.double { flex: 2 1 240px }
.fields :is(input:not([type="checkbox"]), select) { width: 100%; min-width: 0 }
.fields > small { flex-basis: 100%; color: var(--muted-foreground) }
.fields.week { display: grid; grid-template-columns: repeat(auto-fill, minmax(120px, 1fr)) }
.fields .off { background-color: var(--rest) }

.statement td { height: auto; padding-block: 6px }
.other-leave { display: flex; flex-wrap: wrap; gap: 4px 12px; margin: 0; padding: 0; font-size: 0.8rem }
.other-leave li { display: flex; align-items: center; gap: 5px; margin: 0 }
