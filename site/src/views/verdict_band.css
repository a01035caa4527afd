/* This lifts the labels over the markers' threads. */
.band { position: relative }

rect { fill: color-mix(in srgb, var(--verdict) 22%, var(--panel)); stroke: var(--panel); stroke-width: 2 }
text { fill: var(--foreground); font-size: 0.76rem; font-weight: 600; text-anchor: middle }

[data-verdict="lasting"] rect { fill: var(--verdict) }
[data-verdict="lasting"] text { fill: var(--panel) }
[data-verdict="unmeasured"] rect { fill: url(#hatch) }

p { margin: 0; color: var(--muted-foreground); font-size: 0.8rem; line-height: 26px }

@media (max-width: 640px) {
  p { font-size: 0.68rem }
}
