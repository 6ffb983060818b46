.help { width: min(38rem, 100vw - 1rem); max-width: none }
h2 { font-size: 1.25rem; outline: none }
h3 { margin: 0.875rem 0 0.125rem; font-size: 0.95rem }
p { max-width: none; margin: 0; color: var(--muted-foreground) }
footer { display: flex; justify-content: flex-end; margin-top: 0.75rem }
