.search { display: grid; grid-template-columns: 1fr auto; align-items: center; gap: 16px }
.search label { gap: 0; font-size: 0.85rem }

.bridges { display: grid; grid-template-columns: repeat(auto-fill, minmax(250px, 1fr)); gap: 8px; margin: 0; padding: 0; outline: none; list-style: none }

.bridge {
  display: grid;
  grid-template-columns: 1fr auto;
  gap: 1px 8px;
  width: 100%;
  height: 100%;
  padding: 8px 12px 10px;
  border: 1px solid var(--border);
  border-radius: 10px;
  text-align: start;
  white-space: normal;
}

.bridge:hover { border-color: var(--primary-text) }
.bridge small { grid-column: 1 / -1; color: var(--muted-foreground) }
.accept { color: var(--primary-text); font-size: 0.85rem; font-weight: 600 }

.strip { grid-column: 1 / -1; display: flex; gap: 2px; margin-top: 4px }
.strip span { flex: 0 1 20px; height: 8px; border-radius: 3px }
.to-take { background: var(--vacation) }
.taken { background: var(--vacation); opacity: 0.4 }
.holiday { background: var(--holiday) }
.rest { background: light-dark(var(--rest), #4a4641) }

@media (width < 840px) {
  .bridges { grid: none / auto-flow 250px; overflow-x: auto }
}
