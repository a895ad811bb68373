ol { display: flex; overflow-x: auto; margin: 0; padding: 2px 0 0; list-style: none }
li { flex: 0 0 74px; margin: 0; padding: 0 12px; color: var(--muted-foreground); text-align: center }
small { display: block; margin: 0 -12px; font-size: 11px; line-height: 1.25; white-space: nowrap }

.done { padding: 10px 16px; border-radius: 12px; background: var(--success-soft) }
