.bench { display: grid; grid-template-columns: minmax(0, 1fr) 330px; gap: 12px; outline: none }
.bench > :global(.intervals) { grid-column: 1 / -1 }

@media (max-width: 980px) { .bench { grid-template-columns: minmax(0, 1fr) } }
