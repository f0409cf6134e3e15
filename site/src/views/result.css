.outcome {
  display: grid;
  grid-template-columns: minmax(0, 4fr) minmax(0, 3fr);
  grid-template-areas: "picture summary" "parts parts";
  gap: 1.25rem;
  align-items: start;
}

.summary {
  grid-area: summary;
  display: grid;
  gap: 0.8rem;
  padding: 1.2rem 1.4rem;
  border: 1px solid var(--rule);
  border-radius: 12px;
  background: var(--panel);
  overflow-wrap: anywhere;
}

.parts { grid-area: parts; display: grid; grid-template-columns: minmax(0, 1fr); gap: 0.5rem }
h2 { font-size: 1.4rem }
h2, p, dl, dd, ul { margin: 0 }
dl { display: grid; grid-template-columns: 1fr 1fr; gap: 0.8rem }
dl > div { display: block }
dt, small { color: var(--dim) }
dd b { font-family: var(--font-heading); font-size: 2rem; font-weight: 400; line-height: 1.15 }
dd small { white-space: nowrap }
.note { display: grid; gap: 0.3rem; padding-left: 1.1rem }
button { justify-self: start }

@media (max-width: 780px) {
  .outcome { grid-template-columns: minmax(0, 1fr); grid-template-areas: "picture" "summary" "parts" }
}
