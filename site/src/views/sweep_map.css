/* This leaves room for the controls, which stay at the top of the window, and for the switches. */
section { scroll-margin-top: 12rem }

h2 { font-size: 1.125rem }
.intro { display: flex; flex-wrap: wrap; align-items: center; gap: 0.5rem 1rem; margin-bottom: 0.5rem }
.intro > div { flex: 1 1 26rem }
.intro .note { max-width: 46rem }
.progress { font-weight: 600 }
.progress:empty { position: absolute }

.map { margin-inline: -0.5rem }

.map-head, .map-row {
  display: grid;
  grid-template-columns: 14.5rem minmax(0, 1fr) 5.5rem;
  align-items: center;
  gap: 0 0.5rem;
  padding: 0.2rem 0.5rem;
  border-radius: 0.375rem;
  font-size: 0.85rem;
}

.current { background: var(--selected) }
.current .name { font-weight: 650 }
.tally { font-weight: 600; text-align: end; white-space: nowrap }

.squares { display: flex }
.squares > * { flex: 1 1 0; min-width: 0 }
.line-number { display: none }
.long .square { margin-inline: 0.5px }
.update { color: var(--muted-foreground); font-size: 0.75rem }
.update span { display: block; overflow: hidden; padding-inline: 0.3rem; border-left: 1px solid var(--input); text-overflow: ellipsis; white-space: nowrap }

/* Each kind of failure has a sign as well as a color. */
.square {
  display: grid;
  place-content: center;
  height: 1.5rem;
  min-height: 0;
  margin-inline: 1px;
  padding: 0;
  overflow: hidden;
  border-radius: 3px;
  background: var(--secondary);
  color: white;
  font-size: 0.75rem;
  font-weight: 700;
}

.safe { background: color-mix(in oklab, var(--success-mark) 32%, var(--card)) }
.half-applied { --color: #d12f35 }
.lost { --color: #8040d8 }
.lost-or-half-applied { --color: #b04a00 }
.half-applied, .lost, .lost-or-half-applied { background: var(--color) }
.half-applied::before { content: "½" }
.lost::before { content: "×" }
.lost-or-half-applied::before { content: "?" }
.twice { background: color-mix(in oklab, var(--color) 18%, var(--card)); box-shadow: inset 0 0 0 1.5px var(--color); color: var(--foreground) }
.twice::before { content: "2" }
button.square:hover { outline: 2px solid var(--foreground) }

.spare { max-width: none; margin-top: 0.5rem; font-size: 0.85rem }

.legend { display: flex; flex-wrap: wrap; gap: 0.375rem 1.25rem; margin-top: 0.625rem }
.legend li { display: flex; align-items: center; gap: 0.375rem }
.legend .square { width: 1.125rem; height: 1.125rem }

@media (max-width: 76rem) {
  .long .square { font-size: 0.5rem }
}

@media (max-width: 60rem) {
  .map-head { grid-template-columns: minmax(0, 1fr) }
  .map-row { grid-template-columns: minmax(0, 1fr) auto }
  .map-row .squares { grid-area: 2 / 1 / auto / -1 }
  .squares .square { margin-inline: 0.5px; border-radius: 2px; font-size: 0.5rem }
}

/* Erases make up to 113 points, and 24 an update. So on a phone, each update gets a line. */
@media (max-width: 44rem) {
  .long .map-head .squares { flex-wrap: wrap }
  .long .map-head .squares > * { flex: 0 1 auto !important }
  .long .map-row .squares { display: grid; grid-template-columns: repeat(25, minmax(0, 1fr)); row-gap: 2px }
  .long .square { font-size: 0.7rem }
  .long .opening { grid-column-start: 2 }
  .long .line-number { display: block; grid-column: 1; align-self: center; color: var(--muted-foreground); font-size: 0.75rem }
}
