.map {
  align-self: center;
  justify-self: center;
  width: 100%;
  max-width: 280px;
  border-radius: 8px;
  background: light-dark(#9fd3de, #0f3442);
  cursor: pointer;
  touch-action: pan-y;
  user-select: none;
}

path { fill: none; stroke-linejoin: round }

.reef { stroke: light-dark(#cdeeee, #1b4c59); stroke-width: 54 }
.land { fill: light-dark(#86ac72, #3f6040); stroke: light-dark(#fbf1d6, #8b8160); stroke-width: 13 }
.run { stroke: var(--verdict); stroke-width: 6 }
.run[data-verdict="steady"] { stroke: none }
.run[data-verdict="too_early"] { stroke-dasharray: 4 2 }
.line { stroke: var(--foreground); stroke-width: 0.7; opacity: 0.6 }
.stretch { stroke: var(--primary-text); stroke-width: 3; stroke-linecap: round }
.pointer { fill: var(--foreground); stroke: var(--panel); stroke-width: 1.5 }

text { fill: var(--foreground); font-size: 10px; text-anchor: middle }
.compass { text-anchor: start }
