.trip-dialog { width: 48rem; max-width: calc(100vw - 1.5rem) }
header { display: flex; align-items: center; gap: 0.25rem; margin-bottom: 1rem }
header > div { flex: 1; min-width: 0; overflow-wrap: anywhere }

.finding { display: flex; gap: 0.6rem }
.finding .mark { margin-top: 0.3em }

.itinerary { display: grid; grid-template-columns: repeat(auto-fit, minmax(17rem, 1fr)); gap: 1rem; padding-block: 1rem; border-block: 1px solid var(--border) }
h3 { margin-bottom: 0.4rem; font-size: 1rem }
ol { display: grid; gap: 0.3rem; margin: 0; padding: 0; list-style: none }
.leg { display: grid; grid-template-columns: auto 4.7rem 1fr; gap: 0.5rem; margin: 0; font-size: 0.9rem }
.leg :global(svg) { margin-top: 0.15em; color: var(--primary-text) }
.leg b { font-weight: 600 }
