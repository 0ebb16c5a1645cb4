.trip-dialog { width: 48rem; max-width: calc(100vw - 1.5rem) }
header { display: flex; align-items: center; gap: 0.25rem; margin-bottom: 1rem }
header > div { flex: 1; min-width: 0; outline: 0; overflow-wrap: anywhere }

.finding { display: flex; gap: 0.6rem }
.finding .mark { margin-top: 0.3em }

.tour { padding-top: 1rem; border-top: 1px solid var(--border) }
h3 { font-size: 1.05rem }
h3 .muted { font-weight: 400 }

.itinerary { display: grid; grid-template-columns: 6rem minmax(0, 1fr); align-items: baseline; gap: 0.8rem 1rem }
h4 { margin: 0; color: var(--muted-foreground); font-size: 0.85rem }
ol { display: grid; grid-template-columns: minmax(0, 1fr); gap: 0.4rem; margin: 0; padding: 0; list-style: none }
li { display: grid; gap: 0.5rem; margin: 0; font-size: 0.9rem }
li :global(svg) { margin-top: 0.15em; color: var(--primary-text) }
li b { font-weight: 600 }
.leg { grid-template-columns: auto 4.7rem 1fr }
.date { grid-template-columns: auto minmax(0, 1fr); margin-inline: -0.5rem; padding: 0.3rem 0.5rem; border-radius: 8px; background: var(--well); overflow-wrap: anywhere }
.date[aria-current] { background: var(--selected) }
.date small { display: block; font-size: 0.85rem }
.date button { max-width: 100%; font: inherit; text-align: start; white-space: normal }

@media (width < 40rem) {
  header:has(> span) { flex-wrap: wrap-reverse; justify-content: end }
  header:has(> span) > div { flex-basis: 100% }
  .itinerary { grid-template-columns: minmax(0, 1fr); gap: 0.3rem }
  ol + h4 { margin-top: 0.6rem }
}
