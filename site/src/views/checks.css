.figures {
  display: grid;
  grid-template-columns: repeat(auto-fit, minmax(9rem, 1fr));
  gap: 0.5rem 1rem;
  margin: 0;
  padding: 0.7rem 1.1rem;
  background: var(--card);
  border-top: 1px solid var(--border);
}
dt, small { color: var(--muted-foreground); font-size: 0.8rem; font-weight: 400; }
dd { margin: 0; font-size: 1.35rem; font-weight: 650; font-variant-numeric: tabular-nums; }
.short dd { color: var(--flag); }

.warnings p {
  display: flex;
  gap: 0.6rem;
  margin: 0;
  padding: 0.55rem 1.1rem;
  color: var(--flag);
  background: var(--flag-wash);
  font-weight: 500;
}
.warnings :global(svg) { flex: none; margin-top: 0.15em; }

.packing, .packing-key { margin: 0; padding: 0.3rem 1.1rem; background: var(--glass); font-size: 0.85em; }
.packing-key span {
  display: inline-block;
  width: 3em;
  height: 1.1em;
  margin-inline-end: 0.5em;
  vertical-align: text-bottom;
  background: var(--beam);
  outline: 1px dashed var(--pine);
  outline-offset: -3px;
}
