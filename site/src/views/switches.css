.switches { display: flex; flex-wrap: wrap; align-items: center; gap: 0.625rem 2rem; padding-block: 0.625rem }
.overline { margin: 0 0 0.25rem }
.flushes { flex: 1 1 24rem }
.choices { display: flex; flex-wrap: wrap; align-items: center; gap: 0.375rem 1.25rem; min-height: 2rem }
.skipped { color: var(--destructive) }
label:has(:disabled) { color: var(--muted-foreground) }

@media (max-width: 28rem) {
  .segmented button { padding-inline: 0.45rem; font-size: 0.8125rem; white-space: normal }
}
