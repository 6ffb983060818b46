.controls {
  position: sticky;
  top: 0.25rem;
  z-index: 2;
  display: flex;
  flex-wrap: wrap;
  align-items: center;
  gap: 0.5rem 1.25rem;
  padding-block: 0.625rem;
  box-shadow: 0 2px 10px rgb(0 0 0 / 6%);
}

.transport { display: flex; gap: 0.375rem }
.play { min-width: 5.5rem }

.plug { padding-inline: 1rem; background: var(--destructive-fill); color: var(--destructive-foreground); font-weight: 650 }
.plug:hover:enabled { background: var(--destructive-hover) }

.timeline { display: flex; flex: 1 1 0; gap: 0.75rem; min-width: 0 }
.stretch { flex-basis: 0; min-width: 0 }

.title {
  display: block;
  overflow: hidden;
  color: var(--muted-foreground);
  font-size: 0.75rem;
  text-overflow: ellipsis;
  white-space: nowrap;
}

.ticks { display: flex }

.tick {
  --color: var(--input);
  --height: 0.375rem;
  position: relative;
  display: grid;
  grid-template-columns: 1fr;
  flex: 1 1 0;
  align-items: end;
  min-width: 0;
  height: 1.5rem;
  min-height: 0;
  padding: 0 1px 3px;
  border-radius: 0;
}

.tick::before { content: ""; height: var(--height); border-radius: 2px; background: var(--color); opacity: 0.28 }
.tick.taken::before, .tick:hover::before { opacity: 1 }
.tick[aria-current] { box-shadow: 0 2px 0 var(--foreground) }
.tick.cut::after { content: ""; position: absolute; inset: -1px -1.5px -4px auto; z-index: 1; width: 3px; background: var(--destructive-fill) }
.kind-write { --color: var(--volatile); --height: 0.75rem }
.kind-erase { --color: color-mix(in oklab, var(--erase) 30%, transparent); --height: 0.75rem }
.kind-erase::before { border: 1.5px solid var(--erase) }
.kind-flush { --color: var(--durable); --height: 1.125rem }
.kind-answer { --color: var(--success-mark); --height: 0.75rem }
.kind-skipped { --color: transparent; --height: 1.125rem }
.kind-skipped::before { border: 1.5px dashed var(--destructive) }

@media (max-width: 56rem) {
  .controls { justify-content: space-between; column-gap: 0.375rem; padding-inline: 0.625rem }
  .timeline { flex-basis: 100%; order: 1; gap: 0 0.375rem }

  /* Erases make up to 112 steps, so the updates wrap before their ticks get too thin. */
  .long { flex-wrap: wrap }
  .long .stretch { flex-basis: calc(var(--steps) * 0.29rem) }
}

/* On a phone the buttons share one row, and only a screen reader gets Play's word. */
@media (max-width: 28rem) {
  .transport { gap: 0.25rem }
  .play { min-width: 0; padding-inline: 0.5rem }
  .word { position: absolute; width: 1px; overflow: hidden; clip-path: inset(50%) }
  .plug { padding-inline: 0.5rem }
}
