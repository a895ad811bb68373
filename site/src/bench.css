.bench { display: grid; grid-template-columns: minmax(0, 1fr) 330px; gap: 12px; outline: none }
.bench > :global(.intervals) { grid-column: 1 / -1 }

.toolbar { display: flex; flex-wrap: wrap; align-items: center; gap: 6px 8px; margin-bottom: 10px }
.toolbar > button { margin-inline-start: auto }
.defrost-interval { white-space: nowrap }
.missing { flex: 1 1 auto }

/* A log goes by its file's name, which may have no spaces. */
h2 { overflow-wrap: anywhere }

@media (max-width: 980px) { .bench { grid-template-columns: minmax(0, 1fr) } }
