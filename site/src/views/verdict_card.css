.verdict {
  padding: 12px 16px;
  border-left: 4px solid var(--verdict);
  border-radius: 4px 10px 10px 4px;
  background: color-mix(in srgb, var(--verdict) 9%, var(--panel));
}

p { margin: 2px 0 8px; font-size: 0.9rem }
ul { margin: 0; padding: 0; font-size: 0.88rem; list-style: none }
li { display: flex; align-items: baseline; gap: 7px; margin: 0; font-variant-numeric: tabular-nums }
li span { flex: 1 }
li small { min-width: 3em }

li::before {
  content: "";
  width: 8px;
  height: 8px;
  border-radius: 50%;
  background: var(--season);
}

.caution { margin-top: -6px; color: var(--destructive); font-weight: 600 }
