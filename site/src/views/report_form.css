.pairs { display: grid; grid-template-columns: 1fr 1fr; gap: 0.9rem; align-items: start }
.pairs select { width: 100%; min-width: 0 }
