.controls { display: flex; flex-wrap: wrap; align-items: center; gap: 6px 8px; min-height: 40px; margin-bottom: 8px; padding-bottom: 10px; border-bottom: 1px solid var(--border) }
[aria-pressed="true"] { background: var(--upset); color: var(--card) }
.setup { margin-inline-start: auto }
