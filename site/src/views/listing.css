.steps li {
  display: grid;
  grid-template-columns: 1.375rem 1rem 1fr;
  align-items: center;
  gap: 0.4rem;
  margin-inline: -0.5rem;
  padding: 0.2rem 0.5rem;
  border-radius: 0.375rem;
  color: var(--muted-foreground);
  font-size: 0.85rem;
  overflow-wrap: anywhere;
}

.steps .taken { color: var(--foreground) }
.steps [aria-current] { background: var(--selected); font-weight: 600; box-shadow: inset 3px 0 var(--durable) }
.count { color: var(--muted-foreground); font: 0.6875rem var(--mono); text-align: end }

.kind-write :global(svg) { color: var(--volatile) }
.kind-erase :global(svg) { color: var(--erase) }
.kind-flush :global(svg) { color: var(--durable) }
.kind-answer :global(svg) { color: var(--success-mark) }
.kind-skipped :global(svg), .kind-skipped .what { color: var(--destructive) }
