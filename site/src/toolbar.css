.toolbar {
  position: sticky;
  top: 0;
  z-index: 3;
  display: flex;
  flex-wrap: wrap;
  align-items: center;
  gap: 6px 12px;
  margin-block: -6px;
  padding-block: 6px;
  background: var(--sheet);
}

.history { display: flex; margin-inline-start: auto }

#readout { margin: 0; font-size: 0.85rem }

@container (width < 760px) {
  .segmented button { padding-inline: 6px }
  #readout { position: sticky; bottom: 0; padding-block: 8px; background: var(--sheet) }
}

@container (width < 480px) {
  .toolbar { column-gap: 4px }
  .kinds { width: 100% }
  .segmented button { flex: auto; gap: 4px; padding-inline: 6px; font-size: 0.75rem }

  /* The hint takes two lines, and a shorter text would move the chart or card that she points at. */
  #readout { box-sizing: content-box; min-height: 2lh }
}

@media print {
  .toolbar, #readout { display: none }
}
