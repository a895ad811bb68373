@import "stet/look";

@palette { color: #0e7490; gray: neutral }

:root {
  --font-size: 14px;
  --desk: #eef3f6;
  --room: #e3eef4;
  --warm-room: #fcd5b4;
  --compressor: #2389c4;
  --heater: #e8620f;
  --used: #11794f;
  --unsure: #a06a06;
  --upset: #c7366f;
  --cabinet: #6f54c9;
  background: var(--desk);
}

@media (prefers-color-scheme: dark) {
  :root {
    --desk: #0b1014;
    --room: #2b3e4b;
    --warm-room: #6b3415;
    --compressor: #56b6ee;
    --heater: #ff9147;
    --used: #43cf94;
    --unsure: #edb84a;
    --upset: #ff7aa8;
    --cabinet: #b09cf7;
  }
}

body { background: none; font-variant-numeric: tabular-nums }

.panel {
  min-width: 0;
  padding: 12px 16px;
  border: 1px solid var(--border);
  border-radius: 12px;
  background: var(--card);
}
.panel > header {
  display: flex;
  flex-wrap: wrap;
  align-items: center;
  gap: 6px 12px;
  min-height: 30px;
  margin-bottom: 6px;
}
.panel h2 { margin: 0; font-size: 17px }
.panel h3 { margin: 0; font-size: 14px }

/* A chart stretches minutes and watts by different amounts, which mustn't reach its lines. */
svg[preserveAspectRatio="none"] * { vector-effect: non-scaling-stroke }

.console {
  display: grid;
  grid-template-columns: minmax(0, 1fr);
  gap: 12px;
  max-width: 1560px;
  margin: 0 auto;
  padding: 10px 20px 40px;
}

.compressor-area { fill: var(--compressor) }
.heater-area { fill: var(--heater) }

@media (max-width: 620px) {
  .console { padding-inline: 10px }
  .panel { padding-inline: 12px }
}
