.wide { width: 40rem }
.triples { display: grid; grid-template-columns: repeat(3, minmax(0, 1fr)); gap: 0.9rem; align-items: start }
p { margin: 0 }

@media (max-width: 560px) {
  .triples { grid-template-columns: minmax(0, 1fr) }
}
