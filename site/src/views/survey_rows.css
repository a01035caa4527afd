.survey-labels { margin: 0; padding: 0; list-style: none; font-size: 0.82rem }

.survey-labels li {
  display: flex;
  align-items: center;
  gap: 6px;
  margin: 0;
  padding-right: 10px;
  white-space: nowrap;
}

.survey-labels li::before {
  content: "";
  flex: none;
  width: 8px;
  height: 8px;
  border-radius: 50%;
  background: var(--season);
}

.date { flex: 1; font-variant-numeric: tabular-nums }

.ribbon {
  background: linear-gradient(var(--shallows) 50%, var(--sand) 50%);
  box-shadow: inset 0 -1px var(--panel);
}

.gain { fill: var(--new-sand) }
.loss { fill: var(--sea) }
.uncompared { fill: url(#hatch) }

.chosen { font-weight: 700 }

.survey-labels button {
  width: auto;
  min-height: 24px;
  padding: 0 7px;
  border-radius: 12px;
  color: var(--muted-foreground);
  font-size: 0.75rem;
  font-weight: 500;
}

.survey-labels button + button { margin-left: -4px }
.survey-labels button:hover { background: var(--rule) }
.survey-labels button:disabled { visibility: hidden }

.survey-labels button[aria-pressed="true"] {
  background: var(--foreground);
  color: var(--panel);
}

.survey-row { position: relative }

.baseline {
  position: absolute;
  top: 0;
  left: 8px;
  color: var(--muted-foreground);
  font-size: 0.72rem;
  font-style: italic;
  line-height: 16px;
}

.marks { position: absolute; top: 9px; z-index: 1; display: flex; gap: 5px; translate: -50% 0 }

.reset-mark, li.tied::before, li.untied::before {
  box-sizing: border-box;
  width: 10px;
  height: 10px;
  border: 2px solid var(--foreground);
  outline: 1px solid var(--panel);
  background: var(--foreground);
  rotate: 45deg;
}

.reset-mark.untied, li.untied::before { background: var(--panel) }

.choice { display: flex; flex-wrap: wrap; align-items: center; gap: 2px 8px; font-size: 0.85rem }

.built { --swatch: var(--new-sand) }
.cut { --swatch: var(--sea) }
.scale::before { content: none }
.scale span { box-sizing: border-box; width: 7px; border: 1px solid; border-right: 0 }
.seam::before { width: 0; height: 14px; border-left: 1px dashed }
.legend .hint { margin-left: auto; color: var(--muted-foreground) }
.hint::before { content: none }

@media (max-width: 640px) {
  .survey-labels li { gap: 4px; padding-right: 2px }
  .date { width: 3.4em; font-size: 0.7rem; line-height: 1.1; white-space: normal }
  .survey-labels button { padding: 0 5px; font-size: 0.7rem }
}
