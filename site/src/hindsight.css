.caption {
  position: relative;
  z-index: 1;
  width: fit-content;
  background: var(--card);
  display: flex;
  flex-wrap: wrap;
  gap: 0 14px;
  margin-top: 10px;
  font-size: 12px;
}
.caption b { color: var(--foreground); font-weight: 600 }
.caption i { display: inline-block; width: 14px; margin-right: 5px; vertical-align: middle }
i.reported { border-top: 2px solid var(--upset) }
i.meter { border-top: 2px dotted var(--muted-foreground) }

/* The space before a label gives way if the label would run off the chart. */
.change { position: relative; display: flex; color: var(--primary-text) }
.change b { flex: none; z-index: 1; background: var(--card); white-space: nowrap }
.change-mark { position: absolute; inset-block: 0 -106px; border-left: 2px solid }

.errors { position: relative; height: 104px; margin-top: 2px }
svg { position: absolute; inset: 0; width: 100%; height: 100%; fill: none; stroke-linejoin: round }
polygon { fill: var(--upset); opacity: 0.13 }
line { stroke: var(--used) }
polyline.reported { stroke: var(--upset); stroke-width: 2 }
polyline.meter { stroke: var(--muted-foreground); stroke-width: 1.2; stroke-dasharray: 2 3 }

.dot {
  position: absolute;
  width: 11px;
  height: 11px;
  border: 2px solid var(--card);
  border-radius: 50%;
  background: var(--upset);
  translate: -50% 50%;
}

.readout {
  margin: 2px 0 0;
  padding: 7px 12px;
  border-radius: 8px;
  background: var(--secondary);
  font-size: 13.5px;
}

/* Its sentence keeps changing length, which mustn't move the buttons below it. */
@media (max-width: 1300px) { .readout { min-height: calc(2lh + 14px) } }
@media (max-width: 620px) { .readout { min-height: calc(4lh + 14px) } }
