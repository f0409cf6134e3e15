.queue { grid-area: queue; display: grid; gap: 0.5rem }
header { display: flex; justify-content: space-between; align-items: baseline }
h2 { margin: 0; font-size: 1.2rem }
.tally, small { color: var(--dim); font-size: 0.8rem }
progress { width: 100%; height: 4px }
ul { display: grid; gap: 2px; margin: 0; padding: 2px; list-style: none; max-height: 44rem; overflow-y: auto }

button {
  display: grid;
  grid-template-columns: auto minmax(0, 1fr);
  gap: 0 0.65rem;
  align-items: center;
  width: 100%;
  padding: 0.4rem 0.6rem;
  border-radius: 8px;
  text-align: start;
  line-height: 1.35;
}

button:hover { background: var(--panel) }
button[aria-current="true"] { background: var(--panel); box-shadow: inset 0 0 0 1px var(--current) }
button :global(svg) { grid-row: span 2; color: var(--tone, var(--waiting)) }
.name { overflow: hidden; text-overflow: ellipsis; white-space: nowrap }
.accepted { --tone: var(--accepted) }
.offset { --tone: var(--offset) }
.rejected { --tone: var(--trouble) }
.rejected .name { color: var(--dim); text-decoration: line-through }

@media (max-width: 1150px) {
  .queue { grid-template-columns: minmax(0, 1fr) }
  ul { grid-auto-flow: column; grid-auto-columns: 180px; overflow-x: auto }
  button { column-gap: 0.4rem; padding-inline: 0.4rem }
  small { font-size: 0.72rem }
}
