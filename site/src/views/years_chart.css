svg { display: block; width: 100%; overflow: visible }
line { stroke: var(--rule) }
.zero { stroke: var(--muted-foreground) }

text { fill: var(--muted-foreground); font-size: 12px }
.up { text-anchor: end }
.figure { paint-order: stroke; stroke: var(--panel); stroke-width: 4; text-anchor: middle }
.chosen { fill: var(--foreground); font-weight: 700 }

path { fill: none; stroke-linejoin: round }
.zigzag { stroke: var(--untraced); stroke-dasharray: 2 3 }
.season { stroke: var(--season); stroke-width: 2.5 }
circle { fill: var(--season); stroke: var(--season); stroke-width: 1.5 }
circle.partial { fill: var(--panel) }

li::before { width: 10px; border-radius: 50%; background: var(--season) }
li.partial::before { border: 1.5px solid var(--muted-foreground) }

@media (max-width: 640px) {
  text { font-size: 17px }
  .figure:not(.chosen) { display: none }
}
