aside { grid-area: fields; display: grid; gap: 0.75rem; align-content: start; }
section {
  display: grid;
  grid-template-columns: repeat(2, minmax(0, 1fr));
  gap: 0.6rem 0.75rem;
  padding: 0.8rem 1rem 1rem;
  background: var(--card);
  border: 1px solid var(--border);
  border-radius: 10px;
}
.picker { --gap: 0.35rem; }
.picker [aria-pressed="true"] { background: var(--primary); color: var(--primary-foreground); }
.hint { display: flex; gap: 0.6rem; margin: 0; padding: 0.8rem 1rem; background: var(--glass); border-radius: 10px; }
.hint :global(svg) { flex: none; margin-top: 0.2em; color: var(--chalk); }
.selection { border-color: var(--chalk); box-shadow: 0 0 0 1px var(--chalk); }
header { grid-column: 1 / -1; display: flex; align-items: center; gap: 0.25rem; }
h2 { margin: 0 auto 0 0; font-size: 0.95rem; }
.across { grid-column: 1 / -1; }
.tick { align-self: end; padding-bottom: 0.5rem; }

@media print { aside { display: none; } }
