.totals { display: flex; flex-direction: column; gap: 6px; min-width: 0 }

header { display: flex; flex-wrap: wrap; align-items: baseline; gap: 0 14px }
header button { font-size: 0.85rem }
h2 { margin-right: auto }
p { margin: 0 }

.span { margin-top: -6px }
.span, .margin, .sum, .reset { color: var(--muted-foreground); font-size: 0.85rem }
.edges { font-size: 0.85rem; overflow-wrap: anywhere }
.uncompared, .short { color: var(--warning); font-size: 0.85rem }

.figures { display: flex; flex: 1; flex-wrap: wrap; align-items: center; gap: 6px 24px }

.net {
  min-width: 4.6em;
  font-family: var(--font-heading);
  font-size: 2.4rem;
  font-weight: 700;
  line-height: 1.1;
  white-space: nowrap;
}

.fates {
  display: grid;
  flex: 1 1 260px;
  grid-template-columns: auto minmax(3.4em, auto) minmax(40px, 1fr);
  align-items: center;
  gap: 1px 10px;
  margin: 0;
  font-size: 0.88rem;
}

.fates div { display: contents }
dt { color: inherit; font-size: inherit; font-weight: 400 }
dd { margin: 0; font-variant-numeric: tabular-nums; font-weight: 600; text-align: right }
.bar { height: 10px; border-radius: 2px; background: var(--fate) }
