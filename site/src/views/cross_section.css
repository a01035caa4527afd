.section { width: min(860px, 100vw - 24px); max-width: none }

header { display: flex; align-items: center; gap: 4px }
h2 { min-width: 4.6em }
.end { margin-left: auto }
.finding { min-height: 1.5em; margin: 6px 0 }

svg { display: block; width: 100% }

path.left-out { fill: url(#hatch); opacity: 0.5 }
path.ground { fill: var(--sand) }
path.gain { fill: var(--new-sand) }
path.loss { fill: var(--sea); opacity: 0.7 }
path.other { fill: none; stroke: var(--foreground); opacity: 0.16 }

li.before::before { height: 0; border-top: 2px dashed }
li.after::before { height: 0; border-top: 2px solid }
li.other::before { height: 0; border-top: 1px solid var(--untraced) }
li.loss { --swatch: var(--sea) }
li.gain { --swatch: var(--new-sand) }
li.left-out { --swatch: var(--hatching) }

.marker-note { margin: 10px 0 0; font-size: 0.85rem }
