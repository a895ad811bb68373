.verdict { display: flex; flex-direction: column }

.checks {
  display: grid;
  gap: 12px;
  margin: 4px 0 14px;
  padding: 0 0 14px;
  border-bottom: 1px solid var(--border);
  list-style: none;
}
.checks li {
  position: relative;
  display: grid;
  grid-template-columns: 18px 1fr;
  column-gap: 9px;
  margin: 0;
  line-height: 1.35;
}
.checks :global(svg) { width: 18px; height: 18px; color: var(--input) }
.checks .met :global(svg) { color: var(--used) }
.checks b { font-weight: 600 }
.checks small { grid-column: 2; color: var(--muted-foreground); font-size: 12.5px }

h3 .muted { font-weight: 400 }

.sum { display: grid; grid-template-columns: 1fr auto; gap: 8px 0; margin: 8px 0 12px }
.sum dt, .sum dd { display: flex; align-items: baseline; gap: 6px; margin: 0 }
.sum dt { flex-wrap: wrap; row-gap: 0; color: var(--foreground); font-size: 14px; font-weight: 400 }
.sum dd { justify-content: end }
.sum small { color: var(--muted-foreground); font-size: 12px }
.sum .total {
  align-items: center;
  padding-top: 4px;
  border-top: 1px solid var(--border);
  font-weight: 700;
}
.sum dd.total { font-size: 28px; letter-spacing: -0.02em; line-height: 1.2 }

.error { font-size: 13px; font-weight: 600 }

footer { display: grid; margin-top: auto }
.ending { margin: 0 }
