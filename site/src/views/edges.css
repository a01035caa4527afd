.move { margin: 0 0 6px }

path.tide { stroke: var(--tide); stroke-width: 1.5 }
circle.first { fill: none; stroke: var(--tide); stroke-width: 2 }
circle.second { fill: var(--tide) }

.legend { margin-top: 2px }
li.tide::before { height: 0; border-top: 2px solid var(--tide) }
li.edge::before { box-sizing: border-box; border-radius: 50% }
li.first::before { width: 14px; height: 14px; border: 2px solid var(--tide) }
li.second::before { width: 10px; background: var(--tide) }
