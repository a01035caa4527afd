/* The line through the middle is at `bars.baseline`. */
.budget { background: linear-gradient(var(--rule), var(--rule)) 0 86px / 100% 1px no-repeat }

.block { fill: var(--fate); stroke: var(--panel) }
.uncompared { fill: url(#hatch) }
.shaft { fill: none; stroke: var(--arrow); opacity: 0.8 }
.head { fill: var(--arrow) }

text {
  fill: var(--foreground);
  font-size: 0.75rem;
  font-variant-numeric: tabular-nums;
  text-anchor: middle;
}

.key {
  display: flex;
  flex-direction: column;
  gap: 2px;
  margin: 0;
  padding: 12px 0 2px;
  font-size: 0.8rem;
  list-style: none;
}

.key li { display: flex; align-items: center; gap: 7px; margin: 0 }

.key li:not(.units)::before {
  content: "";
  width: 12px;
  height: 12px;
  border-radius: 3px;
  background: var(--fate);
}

.key .unmeasured { --fate: var(--hatching) }

.key .units { margin-top: auto; color: var(--muted-foreground) }

.reach { display: flex; flex-wrap: wrap; align-items: center; gap: 0 8px; font-size: 0.85rem; font-weight: 400 }
.reach input { width: 110px }
.reach output { min-width: 3.6em; font-weight: 600 }

@media (max-width: 640px) {
  .key { font-size: 0.68rem }
  .key li { gap: 4px }
}
