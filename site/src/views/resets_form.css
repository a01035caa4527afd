.pair { display: grid; grid-template-columns: minmax(0, 3fr) minmax(0, 2fr); gap: 10px }
.applies { font-weight: 600 }

.recorded { max-height: 220px; overflow-y: auto }
h3 { margin: 10px 0 2px; font-size: 1rem }

.resets { margin: 0; padding: 0; list-style: none; font-size: 0.9rem }
.resets li { display: flex; align-items: baseline; gap: 0 14px; margin: 0; padding: 2px 0 }
.resets span { flex: 0 1 21em }
.resets button { flex: none }
