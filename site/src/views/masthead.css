.masthead { display: flex; flex-wrap: wrap; gap: 0.75rem; justify-content: space-between; align-items: center }
h1 { margin: 0; font-size: 1.9rem; line-height: 1.2; overflow-wrap: anywhere }
p { margin: 0 }
.eyebrow { color: var(--outline); font-size: 0.75rem; letter-spacing: 0.14em; text-transform: uppercase }
.tools { display: flex; flex-wrap: wrap; gap: 0.4rem }
.masthead > :first-child { flex: 1 1 24rem }

@media (max-width: 560px) {
  h1 { font-size: 1.45rem }
}
