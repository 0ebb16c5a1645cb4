.months { display: grid; grid-template-columns: minmax(0, 1fr); gap: 1.5rem }

@media (width >= 60rem) {
  .months { grid-template-columns: repeat(2, minmax(0, 1fr)) }
}

.what-if { padding-block: 1rem }
.example { padding: 0.6rem 1rem; border-radius: 10px; background: var(--selected) }

.small-print { display: grid; gap: 0.4rem; max-width: 48rem; color: var(--muted-foreground); font-size: 0.92rem }
.small-print h2 { color: var(--foreground); font-size: 1.15rem }

@media print {
  .what-if, .actions, .example button { display: none }
  main { zoom: 0.62; print-color-adjust: exact }
  .months { grid-template-columns: repeat(2, minmax(0, 1fr)) }
}
