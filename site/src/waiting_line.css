ol { display: flex; overflow-x: auto; margin: 0; padding: 2px 0 0; list-style: none }
li { flex: 0 0 50px; margin: 0 -6px 0 0; color: var(--muted-foreground); text-align: center }
small { font-size: 11px }

.done { padding: 10px 16px; border-radius: 12px; background: var(--success-soft) }
