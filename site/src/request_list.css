.requests { display: grid; gap: 6px }
.requests label { display: flex; align-items: center; gap: 8px; width: 100% }
.requests input { margin: 0 }
.requests small { margin-inline-start: auto; color: var(--muted-foreground); text-align: end }

.send { --gap: 6px }
.send > * { flex: auto }

.letter {
  margin: 0;
  padding: 14px 16px;
  border-radius: 10px;
  background: var(--paper);
  font: 0.95rem/1.45 var(--font-heading);
  white-space: pre-wrap;
}
