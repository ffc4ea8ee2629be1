.chart {
  position: relative;
  height: 132px;
  margin: 14px 6px 20px 2.4rem;
  color: var(--muted-foreground);
  font-size: 0.72rem;
}

.chart > *, .tick span, .loss span { position: absolute }

svg { inset: 0; width: 100%; height: 100%; overflow: visible }
path { stroke-width: 1.5; stroke-linejoin: round; vector-effect: non-scaling-stroke }
.credit { fill: var(--vacation); fill-opacity: 0.35; stroke: var(--primary-text) }
.debt { fill: var(--overdrawn-fill); fill-opacity: 0.7; stroke: var(--overdrawn) }
.saved { fill: none; stroke: var(--muted-foreground); stroke-width: 1; stroke-dasharray: 3 3 }

.tick { inset-inline: 0; border-top: 1px solid var(--border) }
.tick span { right: calc(100% + 8px); translate: 0 -50% }
.month-label { top: 100%; padding: 3px 0 0 5px; border-left: 1px solid var(--border) }
.crosshair { inset-block: 0; width: 2px; background: var(--foreground); opacity: 0.5 }

.loss { width: 5px; border-radius: 3px; background: var(--expiring); translate: -50% }
.loss span { bottom: calc(100% + 2px); padding-inline: 3px; border-radius: 4px; background: var(--sheet); color: var(--expiring); font-weight: 700; white-space: nowrap; translate: -50% }
.loss.late span { right: 0; translate: none }

@container (width < 480px) {
  .chart { margin-left: 1.5rem }
  .month-label { padding-left: 2px; font-size: 0.62rem }
}
