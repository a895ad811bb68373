.criteria { margin: 0 0 8px }

/* On a phone, a use has to fit beside the pinned column, so it wraps once the table has to scroll. */
.status { min-width: 13em; white-space: normal }

/* The table's usual gutter would show scrolled figures to the left of that column. */
@media (max-width: 980px) {
  .intervals :global(.pin-first) { margin-inline: 0; padding-inline: 0 }
}
