.rail {
  position: relative;
  height: 26px;
  border-radius: 6px;
  background: var(--paper);
  cursor: col-resize;
  outline: none;
  touch-action: none;
}

.handle {
  position: absolute;
  z-index: 2;
  padding: 0 7px;
  border-radius: 0 8px 8px 0;
  background: var(--primary);
  color: var(--primary-foreground);
  font-size: 0.75rem;
  font-weight: 600;
  line-height: 26px;
  white-space: nowrap;
  cursor: ew-resize;
  outline-offset: -4px;
  outline-color: var(--primary-foreground);
}

.hangs-left { translate: -100% 0; border-radius: 8px 0 0 8px }

.selection {
  position: absolute;
  inset-block: 0;
  border-inline: 2px solid var(--primary);
  background: linear-gradient(
    color-mix(in srgb, var(--primary) 30%, transparent) 26px,
    color-mix(in srgb, var(--primary) 6%, transparent) 26px
  );
  pointer-events: none;
}
