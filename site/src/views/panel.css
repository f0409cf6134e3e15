.panel {
  grid-area: panel;
  display: grid;
  gap: 0.85rem;
  padding: 1rem 1.1rem;
  border: 1px solid var(--rule);
  border-radius: 12px;
  background: var(--panel);
  overflow-wrap: anywhere;
}

header { display: flex; gap: 0.25rem; align-items: center }
h2 { flex: 1; margin: 0; color: var(--current); font-size: 1.5rem }
p, dl, dd { margin: 0 }

.choices { display: grid; grid-template-columns: 1fr 1.35fr 1fr; gap: 0.4rem }

.choices button {
  gap: 0.3rem;
  min-height: 2.6rem;
  padding-inline: 0.3rem;
  border: 1px solid color-mix(in srgb, var(--tone) 55%, transparent);
  background: color-mix(in srgb, var(--tone) 12%, transparent);
  color: var(--tone);
  white-space: nowrap;
}

.choices button:enabled:hover { background: color-mix(in srgb, var(--tone) 26%, transparent) }
.accept { --tone: var(--accepted) }
.allow { --tone: var(--offset) }
.reject { --tone: var(--trouble) }
.decided { display: flex; flex-wrap: wrap; justify-content: space-between }

.clock { display: grid; grid-template-columns: 1fr 6rem; gap: 0.25rem 0.5rem; align-items: center }
.clock span { grid-column: 1 }
.clock input { grid-column: 2; width: 100%; text-align: end }
.clock small { grid-column: span 2 }

.testimony { display: grid; gap: 0.6rem; padding-top: 0.8rem; border-top: 1px solid var(--rule) }
dl { display: grid; grid-template-columns: repeat(3, 1fr); gap: 0.4rem; font-variant-numeric: tabular-nums }
dl > div { display: block }
dt { color: var(--dim); font-size: 0.75rem }
.remarks { color: var(--dim); font-style: italic }
