.judgment { display: grid; gap: 0.55rem }
h3 { margin: 0; font-size: 1.1rem }
p { margin: 0 }
small { color: var(--dim); font-size: 0.72rem }
.good h3 { color: var(--accepted) }
.mendable h3 { color: var(--offset) }
.bad h3, .beyond strong { color: var(--trouble) }

.gauge { display: grid; grid-template-columns: 1fr auto; gap: 0.25rem; font-variant-numeric: tabular-nums }
.gauge span { color: var(--dim) }

.band {
  position: relative;
  grid-column: span 2;
  height: 8px;
  margin-inline: 6px;
  border-radius: 4px;
  background: linear-gradient(to right, var(--rule) 33.33%, #2c7d6c 0 66.67%, var(--rule) 0);
}

.needle {
  position: absolute;
  top: -4px;
  width: 16px;
  height: 16px;
  margin-left: -8px;
  border: 2px solid var(--panel);
  border-radius: 50%;
  background: var(--current);
}
