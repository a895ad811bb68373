.chambers { display: grid; grid-template-columns: repeat(6, minmax(0, 1fr)); gap: 10px }

.chamber {
  display: grid;
  grid-template-columns: 66px minmax(0, 1fr);
  gap: 4px 10px;
  padding: 8px 10px 6px;
  border: 1px solid var(--border);
  border-radius: 12px;
  background: var(--card);
  text-align: start;
  white-space: nowrap;
}
.chamber:hover { border-color: var(--input) }
.chamber[aria-pressed="true"] { border-color: var(--ring); box-shadow: 0 0 0 2px var(--ring) }

.name, .sparkline, .stage { grid-column: 1 / -1 }
.name { overflow: hidden; font-weight: 600; text-overflow: ellipsis }
.numeral {
  display: inline-block;
  width: 20px;
  margin-inline-end: 7px;
  border-radius: 5px;
  background: var(--foreground);
  color: var(--card);
  font-size: 12px;
  line-height: 20px;
  text-align: center;
}

.room {
  display: block;
  padding: 4px 2px 2px;
  border-radius: 8px;
  background: var(--room);
  transition: background 0.3s, filter 0.3s;
}
.room.warm { background: var(--warm-room) }
.room.unlit { filter: brightness(0.45) }

.instruments {
  display: grid;
  align-content: center;
  color: var(--muted-foreground);
  font-size: 12.5px;
  line-height: 1.35;
}
.instruments b { color: var(--foreground); font-size: 20px; line-height: 1.2 }

.sparkline { width: 100%; height: 24px }
.stage { font-size: 12.5px }

@media (max-width: 1120px) { .chambers { grid-template-columns: repeat(3, minmax(0, 1fr)) } }

/* On a phone the cards keep only the essentials, so that all six fit above the chart. */
@media (max-width: 620px) {
  .chambers { gap: 6px }
  .chamber { grid-template-columns: 44px minmax(0, 1fr); align-content: start; gap: 4px 6px; padding: 6px }
  .name, .stage { font-size: 11.5px; line-height: 1.2; white-space: normal }
  .name { min-height: 2lh }
  .numeral { width: 14px; margin-inline-end: 4px; border-radius: 3px; font-size: 10px; line-height: 14px }
  .stage { align-items: baseline; min-height: 2lh }
  .instruments { font-size: 11px }
  .instruments b { font-size: 15px }
  .sparkline, .activity, .age { display: none }
}
