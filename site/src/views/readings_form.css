.pair { display: grid; grid-template-columns: 3fr 2fr; gap: 10px }
.marker-note { margin: 0; font-size: 0.85rem }

.preview svg { display: block; width: 100%; --label-size: 18px }
.preview .warning { font-size: 0.85rem }

.removals { display: flex; flex-wrap: wrap; gap: 4px 16px; margin-right: auto; font-size: 0.85rem }

@media (max-width: 640px) {
  .removals { flex: 1 0 100% }
}
