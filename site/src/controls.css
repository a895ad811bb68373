.controls {
  display: flex;
  flex-wrap: wrap;
  align-items: center;
  gap: 6px 8px;
  min-height: 28px;
  margin-bottom: 10px;
}
[aria-pressed="true"] { background: var(--upset); color: var(--card) }
.setup { margin-inline-start: auto }
