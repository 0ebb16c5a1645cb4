h2.eyebrow { font-family: inherit }

.starters { display: grid; grid-template-columns: repeat(auto-fill, minmax(15rem, 1fr)); gap: 0.75rem }

.starters button {
  display: grid;
  grid-template-columns: auto 1fr;
  align-content: start;
  align-items: center;
  gap: 0.15rem 0.6rem;
  padding: 0.9rem 1rem;
  border: 1px dashed var(--input);
  border-radius: 14px;
  text-align: start;
}

.starters button:hover { border-color: var(--primary); background: var(--selected) }
.starters :global(svg) { color: var(--primary-text) }
.starters small { grid-column: 2; color: var(--muted-foreground) }
