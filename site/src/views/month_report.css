/* The two months share their rows, so that each part lines up with its twin. */
.report { grid-row: span 6; grid-template-rows: subgrid; gap: 1.5rem; border-top: 4px solid var(--season) }
.part { display: grid; grid-template-columns: minmax(0, 1fr); align-content: start; gap: 0.6rem }

h2 { font-size: 1.9rem }
h3 { padding-bottom: 0.4rem; border-bottom: 1px solid var(--border); font-size: 1rem }
b { font-weight: 600 }
.story { font-family: var(--font-heading); font-size: 1.2rem; line-height: 1.45 }

.figures { display: grid; grid-template-columns: repeat(3, 1fr); gap: 0.5rem }
.figures div { display: flex; flex-direction: column-reverse; justify-content: start; padding: 0.75rem; border-radius: 10px; background: var(--well) }
dt { color: var(--muted-foreground); font-size: 0.85rem; line-height: 1.3 }
dd { font-family: var(--font-heading); font-size: 2.3rem; font-weight: 600; line-height: 1.15 }

.sleeper { display: grid; grid-template-columns: 8rem 1fr auto; align-items: center; gap: 0 0.75rem; font-size: 0.95rem }
.sleeper small { grid-column: 2 / -1; font-size: 0.82rem }
.beads { display: flex; flex-wrap: wrap; gap: 3px }

ul { display: grid; gap: 0.5rem; margin: 0; padding: 0; font-size: 0.95rem; list-style: none }
li { margin: 0; overflow-wrap: anywhere }
.losses li { display: flex; gap: 0.6rem }
.losses .mark { margin-top: 0.25em }
