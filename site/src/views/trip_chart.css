figure { --line: var(--primary-text); display: grid; grid-template-columns: auto minmax(0, 1fr); gap: 0.3rem 0.6rem; font-size: 0.82rem }
figure.unmade { --line: var(--destructive) }

.places { display: grid; align-items: center; font-weight: 600; text-align: end }
.days { display: flex; grid-column: 2; color: var(--muted-foreground); text-align: center }
.days span { flex: 1; min-width: 0 }
.days b { font-weight: inherit }
.long .days span { display: flex; flex-direction: column; align-items: center }
figcaption { grid-column: 1 / -1; margin-top: 0.4rem }

svg { width: 100%; border-radius: 6px; background: var(--daylight); overflow: hidden }
path, polyline { fill: none; vector-effect: non-scaling-stroke }

rect.night { fill: var(--dark) }
rect.gale { fill: var(--gale) }
rect.duty { fill: var(--duty) }
rect.relief { fill: var(--relief) }
rect.date-span { fill: var(--date-span) }
path.stop { stroke: var(--border) }
path.service { stroke: var(--input); opacity: 0.6 }
path.cancelled { stroke: var(--muted-foreground); stroke-dasharray: 2 4 }
polyline.journey { stroke: var(--line); stroke-width: 3; stroke-linejoin: round; stroke-linecap: round }

.key.journey { height: 3px; background: var(--line) }
.key.service { height: 1px; background: var(--input) }
.key.date-span { background: var(--date-span) }
