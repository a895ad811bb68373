.controls {
  display: flex;
  flex: 1 1 auto;
  flex-wrap: wrap;
  align-items: center;
  gap: 6px 8px;
  min-height: 28px;
}
[aria-pressed="true"] { background: var(--upset); color: var(--card) }
.setup { margin-inline-start: auto }
