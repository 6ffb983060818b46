.failures { --background: var(--card) }
h2 { margin-bottom: 0.5rem; font-size: 1.125rem }
.recipe { display: block; min-width: 12rem; color: var(--muted-foreground); white-space: normal }
