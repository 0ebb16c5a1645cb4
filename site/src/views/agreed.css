ul { display: grid; gap: 0.3rem; margin: 0; padding: 0; list-style: none }
li { display: flex; align-items: start; gap: 0.5rem; margin: 0; font-size: 0.92rem }
li :global(svg) { flex: none; margin-top: 0.2em; color: var(--primary-text) }
span { flex: 1 }
button { flex: none; font-size: inherit }

@media print {
  button { display: none }
}
