.settings {
  display: grid;
  grid-template-columns: minmax(0, 1fr);
  gap: 0.75rem;
  padding: 0.8rem 1rem 1rem;
  background: var(--card);
  border: 1px solid var(--border);
  border-radius: 10px;
}
h3 { margin: 0.5rem 0 -0.5rem; font-size: 1.1rem; }
fieldset { min-width: 0; margin: 0; padding: 0; border: 0; overflow-wrap: anywhere; }
.row { --gap: 0.25rem 1.25rem; }

.stock { display: grid; grid-template-columns: minmax(0, 1fr) 7rem; gap: 0.75rem; align-items: start; }
.own-lengths { display: grid; grid-template-columns: 9rem minmax(0, 1fr) auto; gap: 0.5rem; align-items: center; margin-top: 0.3rem; }

@media (width < 40rem) {
  .stock { grid-template-columns: minmax(0, 1fr); }
  .own-lengths { grid-template-columns: minmax(0, 1fr) auto; gap: 0.1rem 0.25rem; }
  .own-lengths > span { grid-column: 1 / -1; }
}
