.strip {
  position: relative;
  margin: 0 14px 0 46px;
  color: var(--muted-foreground);
  font-size: 11px;
  line-height: 1.25;
}
.lane { position: relative }
.lane > svg, .bands { position: absolute; inset: 0; width: 100%; height: 100%; overflow: hidden }
.upper { display: flex; flex-direction: column; min-height: clamp(136px, 100vh - 640px, 260px) }
.power { flex: 1 0 90px }
.cycles { height: 14px; margin-top: 7px }
.cabinet { height: 36px; margin-top: 12px }

.margin { position: absolute; right: 100%; padding-right: 7px }

.lanes { position: relative; cursor: crosshair; touch-action: pan-y; user-select: none }
.cursor {
  position: absolute;
  inset-block: 0 -8px;
  border-left: 1px dashed var(--foreground);
  opacity: 0.6;
}

/* It overhangs the lanes by half a thumb, so that the thumb's middle is under the cursor. */
input {
  display: block;
  width: calc(100% + 16px);
  max-width: none;
  height: 16px;
  min-height: 0;
  margin: 2px -8px 0;
}

.hours { position: relative; height: 20px }
.hours span { position: absolute; top: 1px; translate: -50%; white-space: nowrap }

.band {
  position: absolute;
  inset-block: 0;
  container-type: inline-size;
  padding-top: 3px;
  border-top: 2px solid;
  background: color-mix(in srgb, currentColor 11%, transparent);
  text-align: center;
  white-space: nowrap;
}
.band b, .band small { display: block; width: fit-content; margin-inline: auto; color: inherit; font-size: inherit }
.block { color: var(--unsure); box-shadow: inset 1px 0 var(--card), inset -1px 0 var(--card) }
.block.used { color: var(--used) }
.mean { position: absolute; inset-inline: 1px; border-top: 2px solid }
.window { border-top-style: dotted; color: var(--muted-foreground) }
.window.counted, .window.recovering { color: var(--heater) }
.window.counted { border-top-style: solid }
.window small { padding-inline: 2px; white-space: normal }
.episode { min-width: 2px; padding: 0; border: 0; background: var(--fill) }
.power .episode { opacity: 0.3 }
.door { --fill: var(--upset) }
.power_cut { --fill: var(--foreground) }
.spike { --fill: var(--unsure) }
.warm_room { --fill: repeating-linear-gradient(135deg, var(--upset) 0 3px, transparent 3px 5px) }
.cold_room { --fill: repeating-linear-gradient(45deg, var(--cabinet) 0 3px, transparent 3px 5px) }
.no_data { --fill: var(--muted-foreground) }

/* The indent gives way if the label would run off the chart. */
.upset { display: flex; height: 19px; margin-top: 3px; color: var(--upset) }
.upset.power_cut { color: var(--foreground) }
.upset.spike { color: var(--unsure) }
.upset.cold_room { color: var(--cabinet) }
.upset.no_data { color: var(--muted-foreground) }
.upset b { flex: none; white-space: nowrap }
.upset .bands { top: auto; height: 5px; box-shadow: inset 0 -1px var(--border) }

/* A label is left out unless its band has room for it, with a clear gap on each side. */
@container (width < 12px) { .band b { display: none } }
@container (width < 44px) { .band small, .window b { display: none } }
@container (width < 60px) { .block small, .recovering small, .unsettled small { display: none } }
@container (width < 72px) { .uncompared small, .costless small { display: none } }

.cycles rect { fill: var(--swatch); stroke: var(--card); stroke-width: 1.5 }
.used { --swatch: var(--used) }
.disagreeing { --swatch: var(--unsure) }
.clean { --swatch: color-mix(in srgb, var(--compressor) 45%, var(--card)) }
.defrost { --swatch: var(--heater) }
.recovering { --swatch: color-mix(in srgb, var(--unsure) 40%, var(--card)) }
.disturbed { --swatch: var(--upset) }

.cabinet polyline {
  fill: none;
  stroke: var(--cabinet);
  stroke-width: 1.5;
  stroke-linecap: round;
  stroke-linejoin: round;
}

.legend {
  display: flex;
  flex-wrap: wrap;
  gap: 2px 14px;
  margin: 0 0 8px 46px;
  padding: 0;
  color: var(--muted-foreground);
  font-size: 12px;
  list-style: none;
}
.legend li { display: flex; align-items: center; gap: 5px; margin: 0 }
.legend i { width: 10px; height: 10px; border-radius: 2px; background: var(--swatch) }
.legend .line { width: 14px; height: 2px; background: var(--cabinet) }
