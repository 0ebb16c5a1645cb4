#question { outline: 0; scroll-margin-top: 10rem }

.with-aside { display: grid; grid-template-columns: minmax(0, 1fr); gap: 1.5rem; align-items: start }

@media (width >= 60rem) {
  .with-aside { grid-template-columns: minmax(0, 1fr) 21rem }
}

.dilemma { max-width: none; gap: 0.75rem; overflow-wrap: anywhere }
hgroup { display: grid; gap: 0.3rem; margin-bottom: 0.5rem }
hgroup p { color: var(--muted-foreground); font-size: 0.92rem }

fieldset { display: grid; gap: 0.5rem; margin: 0.75rem 0 0; padding: 0; border: 0 }
legend { margin-bottom: 0.75rem; font-family: var(--font-heading); font-size: 1.25rem; font-weight: 600 }
.choice { margin: 0; padding: 0.75rem 1rem }
.effect { display: grid; grid-template-columns: 6rem 1fr; align-items: start }
.harm { font-size: 0.9rem }

.settled { font-size: 1.125rem }
aside :global(h2) { font-size: 1.25rem }
.agreement { display: grid; gap: 0.3rem; overflow-wrap: anywhere }
h3 { font-size: 0.95rem }
