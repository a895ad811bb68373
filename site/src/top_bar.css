.top-bar { display: flex; flex-wrap: wrap; align-items: center; justify-content: space-between; gap: 10px 24px }
h1 { font-size: 22px; letter-spacing: -0.02em }
hgroup p { margin: 0; color: var(--muted-foreground); font-size: 13px }
.row { --gap: 8px }
.lab-time { min-width: 6.6em; font-size: 15px }
.play { min-width: 6em }
