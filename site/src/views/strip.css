.strip { display: grid; grid-template-columns: auto minmax(0, 1fr) auto }

.gutter { display: flex; flex-direction: column; justify-content: end }

/* A box that clips can't be scrolled, not even by the focus moving to something outside it. */
.shore { position: relative; overflow: clip; user-select: none }

.surface { cursor: grab; touch-action: pan-y; outline-offset: -2px }
.surface:active { cursor: grabbing }

.markers { position: relative; height: 30px }
.marker { position: absolute; translate: -50% 0; font-size: 0.75rem }

.toolbar { display: flex; flex-wrap: wrap; align-items: center; gap: 4px 24px; margin-bottom: 4px }
.zoom { display: flex; margin-left: auto }

.definitions { position: absolute; width: 0; height: 0 }
.paper { fill: var(--panel) }
.ink { fill: var(--untraced) }
