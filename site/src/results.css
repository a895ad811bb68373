.stats { margin-block: 8px 14px }
.results :global(table) { margin-bottom: 6px }
