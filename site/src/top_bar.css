.top-bar {
  display: flex;
  flex-wrap: wrap;
  align-items: center;
  justify-content: space-between;
  gap: 10px 24px;
}
h1 { font-size: 22px; letter-spacing: -0.02em }
hgroup p { margin: 0; color: var(--muted-foreground); font-size: 13px }
.row { --gap: 8px }
.lab-time { min-width: 6.6em; font-size: 15px }
.play { min-width: 6em }

/* The usual gray of a button is lost against the desk. */
.row > button:not(.primary, :hover) { background: var(--card); box-shadow: 0 0 0 1px var(--border) }
.segmented { background: var(--accent) }

@media (max-width: 620px) {
  .row { --gap: 6px; width: 100% }
  .lab-time { flex: 1; min-width: 0; font-size: 13px; line-height: 1.2 }
  .segmented, .open-log { order: 1; width: 100% }
  .segmented button { flex: 1 }
}
