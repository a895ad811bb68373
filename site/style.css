@import "stet/look";

@palette { color: #0e7490; gray: cool }

:root {
  --font-size: 14px;
  --compressor: light-dark(#2389c4, #56b6ee);
  --heater: light-dark(#e8620f, #ff9147);
  --used: light-dark(#168a5c, #43cf94);
  --unsure: light-dark(#b7790a, #edb84a);
  --upset: light-dark(#c7366f, #ff7aa8);
  --cabinet: light-dark(#6f54c9, #b09cf7);
}

body { background: light-dark(#f0f4f7, #0d1318); font-variant-numeric: tabular-nums }

.console { display: grid; grid-template-columns: minmax(0, 1fr); gap: 14px; max-width: 1560px; margin: 0 auto; padding: 14px 20px 40px }

.compressor-area { fill: var(--compressor) }
.heater-area { fill: var(--heater) }

@media (max-width: 620px) { .console { padding-inline: 10px } }
