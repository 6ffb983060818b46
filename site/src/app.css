/* Taller than the page will be, so that a reload can go back to where it was scrolled. */
.placeholder { height: 400rem }

header { display: flex; flex-wrap: wrap; align-items: center; justify-content: space-between; gap: 0.5rem 1rem }
.actions { display: flex; flex-wrap: wrap; gap: 0.375rem }
hgroup p { color: var(--muted-foreground) }

.machine { display: grid; grid-template-columns: 19.5rem 18rem minmax(0, 1fr); gap: 0.75rem }

@media (max-width: 68rem) {
  .machine { grid-template-columns: repeat(2, minmax(0, 1fr)) }
  .machine > :global(:last-child) { grid-column: 1 / -1 }
}

@media (max-width: 40rem) {
  .actions { gap: 0.25rem }
  .actions > :global(button) { padding-inline: 0.4rem }
  .machine { grid-template-columns: minmax(0, 1fr) }

  /* The listing comes last, unless it has a cut to adjust. */
  .machine > :global(:first-child:not(:has(.cut-card))) { order: 1 }
}
