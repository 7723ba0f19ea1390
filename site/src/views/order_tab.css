.settings {
  display: grid;
  grid-template-columns: minmax(0, 1fr);
  gap: 0.75rem;
  padding: 0.8rem 1rem 1rem;
  background: var(--card);
  border: 1px solid var(--border);
  border-radius: 10px;
}
fieldset { min-width: 0; margin: 0; padding: 0; border: 0; overflow-wrap: anywhere; }
