.tide-field { display: flex; flex-wrap: wrap; align-items: center; gap: 4px 12px; margin-top: 10px }
label { display: flex; align-items: center; gap: 8px; margin: 0; white-space: nowrap }
input { width: 6em }
p { flex: 1 1 16em; margin: 0; font-size: 0.85rem; overflow-wrap: anywhere }
