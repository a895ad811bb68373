.bench { display: grid; grid-template-columns: minmax(0, 1fr) 330px; gap: 14px }
.bench > :global(.intervals) { grid-column: 1 / -1 }

@media (max-width: 980px) { .bench { grid-template-columns: minmax(0, 1fr) } }
