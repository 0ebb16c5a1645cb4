.hero { background: linear-gradient(light-dark(#d9eaee, #0e161d), light-dark(#fbe9c8, #27364a)) }

.pitch {
  display: grid;
  justify-items: center;
  gap: 1.1rem;
  padding: clamp(2rem, 5vw, 3.5rem) 1rem 0;
  text-align: center;
}

h1 { max-width: 22ch; font-size: clamp(2.2rem, 6vw, 3.9rem); line-height: 1.05 }
.pitch .lede { color: var(--foreground) }
.pitch .row { justify-content: center }
.pitch :is(button, .button) { height: auto; padding: 0.65rem 1.2rem; font-weight: 600 }
.pitch button:not(.primary) { background: var(--sheet) }

.fact { gap: 0.5rem }
.fact h2 { font-size: 1.25rem }
.fact :global(svg) { width: 1.6rem; height: 1.6rem; color: var(--primary-text) }

.route { display: grid; grid-template-columns: 1fr 1fr 1fr auto; margin: 1rem 0 0; padding: 0; list-style: none }
.route li { position: relative; display: grid; margin: 0; padding-top: 1rem; border-top: 3px solid var(--primary) }
.route li:first-child { border-top-style: dotted }
.route li:last-child { border-color: transparent }
.route small { position: absolute; inset: -1.8rem 0 auto; color: var(--primary-text); text-align: center }

.route li::before {
  content: "";
  position: absolute;
  inset: -10px auto auto -1px;
  width: 17px;
  height: 17px;
  box-sizing: border-box;
  border: 3px solid var(--primary);
  border-radius: 50%;
  background: var(--paper);
}

@media (width < 40rem) {
  .route { grid-template-columns: 1fr; margin: 0 0.5rem }
  .route li { padding: 0 0 1.25rem 1.25rem; border-top: 0; border-left: 3px solid var(--primary); line-height: 1.25 }
  .route li:first-child { border-left-style: dotted }
  .route li::before { inset: 0 auto auto -10px }
  .route small { position: static; margin-top: 0.5rem; text-align: start }
}
