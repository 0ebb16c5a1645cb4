.commitment-form { width: 38rem; max-width: calc(100vw - 1.5rem) }
form { display: grid; grid-template-columns: minmax(0, 1fr); gap: 1rem; max-width: none }
fieldset { margin: 0; padding: 0; border: 0 }

.fields { display: grid; grid-template-columns: repeat(auto-fit, minmax(8.5rem, 1fr)); gap: 0.75rem }
.fields :is(input, select) { width: 100% }
@media (width < 40rem) {
  .fields:has(> :nth-child(2):last-child) { grid-template-columns: 1fr }
}

.chips { display: flex; flex-wrap: wrap; gap: 0.4rem }

.chips label {
  display: flex;
  align-items: center;
  gap: 0.35rem;
  margin: 0;
  padding: 0.35rem 0.55rem;
  border: 1px solid var(--border);
  border-radius: 8px;
  font-size: 0.9rem;
  cursor: pointer;
}

.chips input { margin: 0 }
.chips label:has(:checked) { border-color: var(--primary); background: var(--selected) }

.preview { display: grid; align-content: center; gap: 0.5rem; min-height: 3.5rem; padding: 0.75rem 1rem; border-radius: 10px; background: var(--well) }
