.terminal { flex: none; width: 14rem }

.case { fill: light-dark(#27313a, #3a4651) }
.receipt { fill: #fbfaf5; stroke: #c6cbd0 }
.display { fill: #b9ecd9; transition: fill 200ms }
text { fill: #12362b; font: 700 11px var(--mono); text-anchor: middle }

.key { fill: light-dark(#4d5a66, #66737f) }
.key-3-0 { fill: #dd4a4a }
.key-3-1 { fill: #e8b63a }
.key-3-2 { fill: #3cb371 }

.socket { fill: light-dark(#d5dbe0, #4b5660) }
.cord { fill: none; stroke: light-dark(#27313a, #7d8a96); stroke-width: 4; stroke-linecap: round; transition: d 220ms ease-out }
.plug { cursor: pointer; transform-origin: 200px 65px; transition: transform 220ms ease-out }
.grip { fill: var(--destructive-fill) }
.pins { stroke: #b9a15b; stroke-width: 3.5; stroke-linecap: round }
.spark { fill: #f5b301; opacity: 0; pointer-events: none }

.off .display { fill: #11171b }
.off .plug { cursor: default; transform: translate(-35px, 7px) rotate(-12deg) }
.off .spark { opacity: 1; animation: flicker 450ms steps(1) }
.failed .display { fill: #ffb9b4 }
.failed text { fill: #6d0f12 }

@keyframes flicker {
  25%, 65% { opacity: 0 }
  45%, 85% { opacity: 1 }
}

@media (max-width: 40rem) {
  .terminal { width: 10rem }
}
