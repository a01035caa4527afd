.strip { display: grid; grid-template-columns: auto minmax(0, 1fr) auto }

.gutter { display: flex; flex-direction: column; justify-content: end }

/* A box that clips can't be scrolled, not even by the focus moving to something outside it. */
.shore { position: relative; overflow: clip; user-select: none }

.surface { cursor: grab; touch-action: pan-y; outline-offset: -2px }
.surface:active { cursor: grabbing }

.markers { height: 32px; padding-top: 5px }

.marker {
  position: absolute;
  z-index: 1;
  width: auto;
  min-height: 24px;
  padding: 0 6px;
  border: 1px solid var(--rule);
  border-radius: 12px;
  background: var(--panel);
  font-size: 0.75rem;
  white-space: pre;
  translate: -50% 0;
}

.marker:hover, .marker:focus-visible {
  z-index: 2;
  border-color: var(--primary);
  color: var(--primary-text);
}

/* A crowded marker's name only shows when it's wanted. */
.crowded:not(:hover, :focus-visible) { z-index: 0; opacity: 0 }

.thread {
  position: absolute;
  inset-block: 50px 0;
  border-left: 1px solid color-mix(in srgb, var(--foreground) 9%, transparent);
  pointer-events: none;
}

.seam { border-left: 1px dashed var(--muted-foreground) }

.toolbar { display: flex; flex-wrap: wrap; align-items: center; gap: 4px 24px; margin-bottom: 4px }
.zoom { display: flex; margin-left: auto }

.definitions { position: absolute; width: 0; height: 0 }
.paper { fill: var(--panel) }
.ink { fill: var(--untraced) }
