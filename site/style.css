@import "stet/look";

@palette { color: #0f6f8c; gray: cool }

/* Amber is always what a cut would lose, and blue is what it would keep. Pink is an erase. */
:root {
  --mono: ui-monospace, "SF Mono", "Cascadia Mono", "DejaVu Sans Mono", Menlo, monospace;
  --volatile: var(--warning-mark);
  --durable: var(--chart-1);
  --erase: light-dark(#b8308f, #f08ad0);
  --desk: light-dark(#eef1f4, #0d1114);
}

html, body { background: var(--desk) }

main {
  display: grid;
  grid-template-columns: minmax(0, 1fr);
  gap: 0.75rem;
  max-width: 84rem;
  margin-inline: auto;
  padding: 1rem 1.25rem 3rem;
}

h1, h2, h3, p, dl, dd, ol, ul { margin: 0 }
h1 { font-size: 1.5rem; letter-spacing: -0.02em }
h2 { font-size: 1rem }

.panel {
  min-width: 0;
  padding: 0.875rem 1rem;
  border: 1px solid var(--border);
  border-radius: 0.75rem;
  background: var(--card);
}

.panel-head {
  display: flex;
  flex-wrap: wrap;
  align-items: center;
  justify-content: space-between;
  gap: 0 0.75rem;
  margin-bottom: 0.625rem;
}

.panel-head h2 { display: flex; align-items: center; gap: 0.4rem }
.raised:not(:hover) { background: var(--card); box-shadow: 0 0 0 1px var(--border) }
.note { color: var(--muted-foreground); font-size: 0.8125rem }
.mono { font-family: var(--mono); font-size: 0.8125rem }
.bare { padding: 0; list-style: none }
.bare > li { margin: 0 }

.overline {
  margin: 0.75rem 0 0.375rem;
  color: var(--muted-foreground);
  font-size: 0.6875rem;
  font-weight: 650;
  letter-spacing: 0.07em;
  text-transform: uppercase;
}

.overline.success { color: var(--success) }
.overline.danger { color: var(--destructive) }

@media (max-width: 40rem) {
  main { padding-inline: 0.625rem }
}

@media (prefers-reduced-motion: reduce) {
  *, ::before, ::after { animation: none !important; transition: none !important }
}
