.story { display: flex; align-items: center; gap: 0.5rem 1.5rem; min-height: 8.75rem; padding-block: 0.5rem }
.words { flex: 1; min-width: 0 }
.overline { margin: 0 }
h2 { margin-block: 0.125rem 0.25rem; font-size: 1.25rem; overflow-wrap: anywhere }
.detail { max-width: 52rem; color: var(--muted-foreground) }
