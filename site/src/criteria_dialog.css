.segmented { justify-self: start }

.sliders {
  display: grid;
  grid-template-columns: auto minmax(60px, 1fr) 4em;
  align-items: center;
  gap: 12px;
}
.sliders input { width: 100% }
.sliders output { font-weight: 600; text-align: end; white-space: nowrap }

/* The dialog is centered, so it would move under a slider that's being dragged if this grew. */
.consequences { min-height: 6lh; font-size: 13px }
.consequences p { margin: 0 0 4px }
