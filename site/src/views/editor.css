.editor { --code-max-height: min(28rem, 50dvh - 1.25rem); width: min(40rem, 100vw - 1rem); max-width: none }
.editor:has(.kept) { --code-max-height: min(28rem, 50dvh - 6.75rem) }
.examples { display: flex; flex-wrap: wrap; align-items: center; gap: 0.375rem; margin-block: 0.75rem }
.shelf { max-height: 5rem; overflow-y: auto }
.shelf:empty { margin: 0 }
.kept { display: flex; align-items: center; max-width: 100% }
.kept button:first-child { display: block; flex: 0 1 auto; min-width: 0; overflow: hidden; text-overflow: ellipsis }
.check { min-height: 1.5rem; margin-block: 0.5rem }
footer { display: flex; align-items: center; justify-content: flex-end; gap: 0.5rem }
footer .note { margin-inline-end: auto }

/* The hint takes more lines here, and the buttons have to stay in sight. */
@media (max-width: 28rem) {
  .editor { --code-max-height: min(28rem, 50dvh - 5.5rem) }
  .editor:has(.kept) { --code-max-height: min(28rem, 50dvh - 11rem) }
}
