.calendar { --names: 3.6rem; --row: 1.35rem; --away: light-dark(#7cc4c6, #2a8089); --surgery: light-dark(#e7e2d8, #363e42); display: grid; align-content: start; font-size: 0.75rem }

.days { display: grid; grid-template-columns: repeat(7, 1fr); color: var(--muted-foreground) }
.days span { padding-left: 0.3rem }
.weekdays { margin-left: var(--names); font-weight: 600 }

.week { position: relative; display: grid; grid-template-columns: var(--names) minmax(0, 1fr); padding: 0.15rem 0 0.3rem; border-top: 1px solid var(--border) }
.week .days { grid-column: 2 }
.outside .days { opacity: 0.6 }
.name { grid-column: 1; line-height: var(--row); color: var(--muted-foreground) }
.lane { position: relative }

.gales {
  position: absolute;
  inset: 0 0 0 var(--names);
  background: linear-gradient(to right, var(--border) 1px, transparent 0) 0 0 / calc(100% / 7) 100%;
}

.block { position: absolute; inset-block: 1px }
.block.gale { inset-block: 0; background: var(--gale) }
.block.duty { background: var(--duty) }
.block.relief { background: var(--relief) }
.surgery { background: var(--surgery) }
.key.trip { background: var(--away) }

button { position: absolute; min-width: 0; min-height: 0; padding: 0; cursor: pointer }
button.trip { top: calc(var(--row) / 2); height: 0.85rem; border-radius: 1rem; background: var(--away); translate: 0 -50% }
button.from-last-week { border-start-start-radius: 0; border-end-start-radius: 0 }
button.into-next-week { border-start-end-radius: 0; border-end-end-radius: 0 }
button.trip:hover { filter: brightness(0.88) }
button.miss { display: grid; place-items: center; width: 1.2rem; height: var(--row) }
button.miss:hover .mark { scale: 1.25 }
.mark { width: 12px; height: 12px }
.lane .bead { position: absolute; top: calc(var(--row) / 2); width: 8px; height: 8px; translate: -50% -50%; pointer-events: none }

.hint { margin-bottom: 0.6rem; font-size: 0.85rem }
.legend { margin-top: 0.4rem; font-size: 0.78rem }

@media print {
  .hint { display: none }
}
