.stats { margin-block: 8px 14px }
.results :global(table) { margin-bottom: 6px }

/* It wraps only if it's long, since the table would otherwise squeeze it to a letter a line. */
.file-name {
  width: max-content;
  max-width: 30ch;
  overflow-wrap: anywhere;
  text-align: start;
  white-space: normal;
}
