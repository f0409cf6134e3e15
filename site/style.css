@import "stet/look";

@palette { color: #5b8def; gray: cool; buttons: ink }

:root {
  --panel: light-dark(white, #111a30);
  --rule: #24304d;
  --dim: light-dark(#4a5775, #9aa8c7);
  --outline: #8fb4ff;
  --current: #ffd166;
  --waiting: #9aa8c7;
  --accepted: #5fdcb4;
  --offset: #c9a6ff;
  --trouble: #ff8585;
  --font-heading: "Iowan Old Style", "Palatino Linotype", Georgia, "Liberation Serif", serif;
}

/* The look's grays are replaced by the blues of a night sky. Only a printout is light. */
:root, .dark {
  --background: light-dark(#ffffff, #070b18);
  --card: var(--panel);
  --popover: var(--panel);
  --border: var(--rule);
  --muted: light-dark(#f4f6fb, #1a2542);
  --accent: light-dark(#f4f6fb, #1f2c4e);
  --secondary: light-dark(#f4f6fb, #1f2c4e);
  --muted-foreground: var(--dim);
}

h2 { font-family: var(--font-heading) }

.desk { display: grid; gap: 1rem; max-width: 100rem; margin: auto; padding: 1rem 1.5rem 2rem }
.desk > * { min-width: 0 }

.review {
  display: grid;
  grid-template-columns: 15rem minmax(0, 1fr) 22rem;
  grid-template-areas: "queue picture panel";
  gap: 1.25rem;
  align-items: start;
}

@media (max-width: 1150px) {
  .review {
    grid-template-columns: minmax(0, 1fr) 21rem;
    grid-template-areas: "queue queue" "picture panel";
  }
}

@media (max-width: 780px) {
  .desk { padding-inline: 0.75rem }
  .review { grid-template-columns: minmax(0, 1fr); grid-template-areas: "queue" "picture" "panel" }
}

/* A report's two times share a row, however many fields come before them. */
label:has(#entry-vanished) { grid-column: 1 }

/* The outcome's table has eight columns, so they sit closer than usual, and their headings wrap.
   In a narrower window its rows are cards. */
@media (width > 48rem) {
  .parts :is(th, td) { padding: 0.3rem 0.5rem }
  .parts thead th, .parts thead th * { white-space: normal }
  .parts .table-sort { height: auto; min-height: 1.75rem; text-align: inherit }
}
