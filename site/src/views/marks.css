.season-name { display: inline-flex; align-items: center; gap: 0.4em; color: var(--season); font-weight: 600 }

.tally { display: grid; grid-template-columns: 6.5rem 1fr auto; align-items: center; gap: 0.25rem 0.75rem; width: 100% }
.marks { display: flex; flex-wrap: wrap; gap: 4px }
.score { color: var(--muted-foreground); font-size: 0.9rem; font-variant-numeric: tabular-nums }

@media (width < 40rem) {
  .tally { grid-template-columns: 1fr auto }
  .marks { grid-area: 2 / 1 / auto / -1; gap: 2px }
}
