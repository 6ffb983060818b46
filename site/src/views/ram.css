.ram { border: 1.5px dashed var(--volatile); background: color-mix(in oklab, var(--warning-soft) 55%, var(--card)) }
h2 :global(svg) { color: var(--volatile) }

.wiped { border-color: var(--input); background: repeating-linear-gradient(135deg, var(--secondary) 0 8px, var(--muted) 8px 16px) }
.wiped h2 :global(svg) { color: var(--input) }

.working { min-height: 9.5rem }
.plan { margin-top: 0.25rem; font-weight: 650 }
ol, ul { display: grid; gap: 0.25rem }
.cache ol { max-height: 20rem; overflow: hidden auto }
.vacant { padding-block: 0.25rem }

li {
  display: flex;
  flex-wrap: wrap;
  align-items: baseline;
  justify-content: space-between;
  gap: 0 0.5rem;
  padding: 0.25rem 0.5rem;
  border: 1px solid color-mix(in oklab, var(--volatile) 35%, transparent);
  border-radius: 0.375rem;
  background: var(--card);
  animation: arrive 250ms ease-out;
}

.cache li { border-color: var(--volatile); box-shadow: inset 3px 0 var(--volatile) }
.cache .erase { border-color: var(--erase); box-shadow: inset 3px 0 var(--erase) }

@keyframes arrive {
  from { translate: -0.75rem; opacity: 0 }
}

@media (max-width: 40rem) {
  .working { min-height: 0 }
}
