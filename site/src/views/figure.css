figure { grid-area: picture; display: grid; grid-template-columns: minmax(0, 1fr); gap: 0.6rem; margin: 0 }

figcaption {
  display: grid;
  grid-template-columns: 5.5rem 1fr;
  gap: 0.4rem 1rem;
  align-items: center;
  margin: 0;
  color: var(--dim);
  font-size: 0.85rem;
}

.basis { grid-column: span 2 }
p { margin: 0; overflow-wrap: anywhere }

.flag {
  display: flex;
  gap: 0.6rem;
  align-items: center;
  padding: 0.55rem 0.85rem;
  border: 1px solid var(--trouble);
  border-radius: 10px;
  background: #33141f;
  color: #ffc9c9;
}

.key { display: flex; flex-wrap: wrap; gap: 0.1rem 1rem; margin: 0; padding: 0; font-size: 0.78rem }
.key li { display: flex; gap: 0.4rem; align-items: center; margin: 0 }
.key li::before { content: ""; width: 18px; height: var(--thick, 3px); background: var(--mark) }
.key-current { --mark: var(--current); --thick: 4px }
.key-expected { --mark: #2e3a57; --thick: 11px }
.key-accepted { --mark: var(--accepted) }
.key-offset { --mark: var(--offset) }
.key-waiting { --mark: var(--waiting) }
.key-reported { --mark: repeating-linear-gradient(to right, var(--dim) 0 1px, transparent 0 4px); --thick: 9px }
