.chart {
  position: relative;
  height: 132px;
  margin: var(--wide-room) 6px 20px 2.4rem;
  color: var(--muted-foreground);
  font-size: 0.72rem;
}

.chart > *, .tick span { position: absolute }

svg { inset: 0; width: 100%; height: 100%; overflow: visible }
path { stroke-width: 1.5; stroke-linejoin: round; vector-effect: non-scaling-stroke }
.credit { fill: var(--vacation); fill-opacity: 0.35; stroke: var(--primary-text) }
.debt { fill: var(--overdrawn-fill); fill-opacity: 0.7; stroke: var(--overdrawn) }
.saved { fill: none; stroke: var(--muted-foreground); stroke-width: 1; stroke-dasharray: 3 3 }

.tick { inset-inline: 0; border-top: 1px solid var(--border) }
.tick span { right: calc(100% + 8px); translate: 0 -50% }
.month-label { top: 100%; padding: 3px 0 0 5px; border-left: 1px solid var(--border) }
.crosshair { inset-block: 0; width: 2px; background: var(--foreground); opacity: 0.5 }

.marker { width: 5px; border-radius: 3px; background: var(--expiring); translate: -50% }

/* loss_labels.stet knows the sizes of the chart, the markers and these labels. */
.loss {
  top: var(--wide-top);
  margin-left: var(--wide-shift);
  padding-inline: 3px;
  border-radius: 4px;
  background: var(--sheet);
  color: var(--expiring);
  font-size: 11.5px;
  font-weight: 700;
  line-height: 14px;
  white-space: nowrap;
  translate: -50%;
}

@container (width < 760px) {
  .chart { margin-top: var(--narrow-room) }
  .loss { top: var(--narrow-top); margin-left: var(--narrow-shift) }
}

@container (width < 480px) {
  .chart { margin-left: 1.5rem }
  .month-label { padding-left: 2px; font-size: 0.62rem }
}
