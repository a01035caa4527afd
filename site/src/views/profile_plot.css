line { stroke: var(--rule) }
text { fill: var(--muted-foreground); font-size: var(--label-size, 12px) }
.up { text-anchor: end }
.across { text-anchor: middle }

.surface { fill: none; stroke: var(--foreground); stroke-width: 2; stroke-linecap: round }
circle { fill: var(--foreground) }
.dashed .surface { stroke-width: 1.3; stroke-dasharray: 4 4 }
.dashed circle { fill: var(--panel); stroke: var(--foreground) }

@media (max-width: 600px) {
  text { font-size: 20px }
}
