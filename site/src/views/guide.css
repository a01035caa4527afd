.guide { width: min(600px, 100vw); max-width: none }
header { display: flex; align-items: center; justify-content: space-between }
h3 { margin: 18px 0 0 }
p, ul { margin: 6px 0 0; font-size: 0.93rem }
pre { flex: none; margin-top: 8px; font-size: 0.8rem }
