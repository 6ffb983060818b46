.flash { border: 1.5px solid var(--durable) }
h2 :global(svg) { color: var(--durable) }

.settings { display: grid; grid-template-columns: repeat(auto-fit, minmax(7rem, 1fr)); gap: 0.375rem }
dt { color: var(--muted-foreground); font-size: 0.75rem; overflow-wrap: anywhere }
dd { font-size: 1.25rem; font-weight: 650 }
dd.long { font-size: 0.95rem; line-height: 1.875rem }

.journal { display: grid; grid-template-columns: repeat(auto-fit, minmax(10.25rem, 1fr)); gap: 0.625rem }
.page { max-width: 20rem }
.page ol { display: grid; gap: 0.25rem }
h4 { display: flex; align-items: center; gap: 0.5rem; height: 1.5rem; margin: 0; font-size: 0.8125rem }
.serves { margin-bottom: 0.25rem; font-size: 0.75rem }

.place {
  padding: 0.25rem 0.5rem;
  border: 1.5px solid transparent;
  border-radius: 0.375rem;
  background: var(--selected);
  font-family: var(--mono);
}

.meaning { display: flex; flex-wrap: wrap; justify-content: space-between; gap: 0 0.375rem; font-size: 0.72rem }
.bytes { display: block; color: var(--muted-foreground); font-size: 0.65rem; white-space: nowrap }

.blank { background: var(--muted); color: var(--muted-foreground) }
.blank .bytes { opacity: 0.55 }
.fresh { border-color: var(--durable); animation: land 700ms ease-out }

.wrong { border-color: var(--destructive); background: var(--destructive-soft); color: var(--destructive) }

.torn {
  border-color: var(--destructive);
  background: repeating-linear-gradient(135deg, var(--destructive-soft) 0 6px, var(--card) 6px 9px);
  color: var(--destructive);
}

.awaited { border: 1.5px dashed var(--volatile) }
.erasing { border: 1.5px dotted var(--erase) }

@keyframes land {
  from { background: color-mix(in oklab, var(--durable) 55%, var(--card)) }
}

@media (max-width: 28rem) {
  .flash { padding-inline: 0.625rem }
  .settings { grid-template-columns: repeat(auto-fit, minmax(6rem, 1fr)) }
  dd { font-size: 0.95rem }
  dd.long { font-size: 0.8rem; line-height: inherit }
  .journal { grid-template-columns: repeat(2, minmax(0, 1fr)); gap: 0.375rem }
  .place { padding-inline: 0.3rem }
  .bytes { font-size: 0.58rem }
}
