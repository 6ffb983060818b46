.story { display: flex; align-items: center; gap: 0.5rem 1.5rem; min-height: 9rem; padding-block: 0.5rem }
.words { flex: 1; min-width: 0; overflow-wrap: anywhere }
.words :global(.overline) { margin: 0 }
.words :global(h2) { margin-block: 0.125rem; font-size: 1.25rem }
.words :global(.detail) { max-width: 52rem; color: var(--muted-foreground) }

@media (max-width: 40rem) {
  .story { flex-direction: column; align-items: stretch; min-height: 15.5rem; padding-block: 0.75rem }
}
