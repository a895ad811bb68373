.help { width: min(660px, 100vw - 24px); max-width: none }
h2:focus { outline: none }
ol { display: grid; gap: 8px; margin: 12px 0 16px; padding-inline-start: 22px }
li { margin: 0 }
