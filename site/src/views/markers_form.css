svg { display: block; width: 100%; max-height: 220px; border-radius: 8px; background: var(--shallows) }
path { stroke: var(--muted-foreground) }
.land { fill: var(--sand) }
.caption { margin-top: 10px }
