.figures { display: flex; justify-content: space-between; gap: 8px; margin: 0 }
.figures div { display: flex; flex-direction: column-reverse; justify-content: start }
dt { color: var(--muted-foreground); font-size: 0.75rem; font-weight: 400 }
dd { margin: 0; font: 700 2rem/1.15 var(--font-heading); font-variant-numeric: lining-nums }

.notices { display: grid; gap: 5px; margin: 0; padding: 0; font-size: 0.85rem; list-style: none }
.notices li { display: grid; grid-template-columns: auto 1fr; align-items: center; gap: 8px }

.expiring { color: var(--expiring) }
.overdrawn { color: var(--overdrawn); font-weight: 700 }
