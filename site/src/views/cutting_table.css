.cutting { display: flex; flex-wrap: wrap; align-items: start; gap: 1rem 2rem; }
.cutting > :global(:first-child) { flex: 3 1 28rem; min-width: 0; }
.cutting :global(table) { table-layout: auto; width: 100%; min-width: 0; }
.cutting :global(:is(td, th)) { width: auto; min-width: 0; height: auto; padding: 0.3rem 0.35rem; }
.cutting :global(thead th:first-child) { width: 3rem; }
.cutting :global(tbody tr:hover) { --row-background: var(--glass); }
.item-number {
  display: inline-grid;
  place-items: center;
  min-width: 1.45rem;
  height: 1.45rem;
  border: 1px solid var(--grain);
  border-radius: 1rem;
  font-size: 0.75rem;
  font-weight: 600;
}
.flagged { color: var(--flag); font-weight: 700; }

.totals { flex: 1 1 12rem; break-inside: avoid; }
h3 { margin: 0.4rem 0; font-size: 0.95rem; }
ul { margin: 0 0 0.5rem; padding: 0; }
li { display: flex; justify-content: space-between; margin: 0; padding: 0.35rem 0; border-bottom: 1px solid var(--border); }

@media screen and (width < 40rem) {
  .cutting :global(:is(td, th)) { padding-inline: 0.2rem; font-size: 0.8rem; white-space: normal; }
}
