@import "stet/look";

@palette { color: #0b6e7f; gray: warm }

:root {
  --font-heading: "Iowan Old Style", "Palatino Linotype", Palatino, Georgia, "Liberation Serif", serif;
  --font-size: 15px;
  --paper: light-dark(#f8f4ea, #10191d);
  --panel: light-dark(#fffdf8, #17242a);
  --rule: light-dark(#e4dcc9, #2a3b42);
  --shallows: light-dark(#dff1f1, #16343e);
  --sea: light-dark(#1b7f9c, #49b4d4);
  --tide: light-dark(#2f55c4, #93b0ff);
  --sand: light-dark(#f5e9cc, #383626);
  --new-sand: light-dark(#d9a441, #d9ac58);
  --westerly: light-dark(#6a55b8, #b2a3f2);
  --trades: light-dark(#0c8570, #55cdb5);
  --shifted: light-dark(#e3b455, #d9ac58);
  --left: light-dark(#cf4a32, #f07a60);
  --arrived: light-dark(#4a9d6e, #63c08d);
  --untraced: light-dark(#9a958a, #7f8c91);
  --arrow: light-dark(#7a5512, #f3dca8);
  --hatching: repeating-linear-gradient(135deg, var(--untraced) 0 1px, transparent 1px 4px);
}

html, body { background: var(--paper) }

/* A CSV file can be dropped anywhere on the page. */
.page { display: block; min-height: 100dvh; padding: 0; border: 0; background: none; text-align: start }
.page.dropping { outline: 3px dashed var(--primary); outline-offset: -8px }

main {
  display: grid;
  grid-template-columns: minmax(0, 1fr);
  gap: 14px;
  max-width: 1680px;
  margin: 0 auto;
  padding: 14px 24px 40px;
}

h1 { font-size: 1.6rem; margin: 0 }
h2 { font-size: 1.25rem; margin: 0 }
[role="alertdialog"] h2 { margin-bottom: 1rem }

/* A message may name any number of a file's columns, of any length. */
.toast { align-items: start; max-height: 50dvh; overflow-y: auto; overflow-wrap: anywhere }

[data-season="westerly"] { --season: var(--westerly) }
[data-season="trades"] { --season: var(--trades) }

[data-fate="shifted_out"], [data-fate="shifted_in"] { --fate: var(--shifted) }
[data-fate="left"] { --fate: var(--left) }
[data-fate="arrived"] { --fate: var(--arrived) }
[data-fate="untraced"] { --fate: var(--untraced) }

.panel {
  min-width: 0;
  padding: 12px 16px;
  border: 1px solid var(--rule);
  border-radius: 12px;
  background: var(--panel);
}

[data-verdict] { --verdict: var(--untraced) }
[data-verdict="lasting"] { --verdict: var(--left) }
[data-verdict="seasonal"] { --verdict: light-dark(#3f7fd0, #7fb0f0) }
[data-verdict="building"] { --verdict: var(--arrived) }
[data-verdict="recovered"] { --verdict: light-dark(#b5629f, #dc9bcb) }
[data-verdict="mixed"] { --verdict: light-dark(#d98324, #eda657) }
[data-verdict="too_early"] { --verdict: light-dark(#8f7d0a, #e0d25e) }

.summary {
  display: grid;
  grid-template-columns: 250px minmax(0, 3fr) minmax(0, 2fr);
  gap: 12px 24px;

  /* There's room for the usual notes, so the strip doesn't jump while a cursor is dragged. */
  min-height: 240px;
}

.legend {
  display: flex;
  flex-wrap: wrap;
  gap: 2px 16px;
  margin: 8px 0 0;
  padding: 0;
  font-size: 0.8rem;
  list-style: none;
}

.legend li { display: flex; align-items: center; gap: 6px; margin: 0 }

:where(.legend li)::before {
  content: "";
  width: 16px;
  height: 10px;
  background: var(--swatch);
}

/* The ledger has room for all seven of its columns, and a scroll bar. */
.details { display: grid; grid-template-columns: minmax(0, 5fr) minmax(664px, 6fr); gap: 14px }
.ledger :is(th, td):not(:first-child) { padding-left: 0 }
.caption { margin: 2px 0 8px; color: var(--muted-foreground); font-size: 0.85rem }

/* The forms have their fields on the left, and a preview on the right. */
dialog.editor { width: min(860px, 100vw - 24px); max-width: none }
.editor form { max-width: none }
.editor .fields { display: grid; grid-template-columns: minmax(0, 2fr) minmax(0, 3fr); gap: 20px }
.editor textarea { height: 240px; font-family: ui-monospace, monospace; field-sizing: fixed }

.waiting { align-self: center }
.waiting p { margin: 4px 0 0; color: var(--muted-foreground) }

@media (max-width: 1200px) {
  .details { grid-template-columns: minmax(0, 1fr) }
}

@media (max-width: 1100px) {
  .summary { grid-template-columns: 220px minmax(0, 1fr) }
  .summary > :nth-child(3) { grid-column: 1 / -1 }
}

@media (max-width: 640px) {
  main { gap: 10px; padding: 10px 8px 24px }
  h1 { font-size: 1.4rem }
  .panel { padding: 10px }
  .summary, .editor .fields { grid-template-columns: minmax(0, 1fr) }
  .editor textarea { height: 150px }
}
