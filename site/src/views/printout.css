.site-sheet { print-color-adjust: exact; min-width: 0; }
.site-sheet + .site-sheet { break-before: page; }
.site-sheet > :global(.elevation) { margin-bottom: 0.5rem; }
.site-sheet > :global(:is(.covers, .alert, .left-out)) { margin-bottom: 0.6rem; }
header {
  display: flex;
  flex-wrap: wrap;
  align-items: baseline;
  gap: 0 1rem;
  margin-bottom: 0.5rem;
  border-bottom: 2px solid var(--ink);
}
h2 { margin: 0 auto 0.25rem 0; }
strong { color: var(--flag); }

@media screen {
  .printout { width: 60rem; max-width: calc(100vw - 1rem); }
  .site-sheet { margin-top: 1.5rem; }
}

@media print {
  .print-tools { display: none; }
  .site-sheet, .site-sheet :global(table) { font-size: 9.5pt; }
  .site-sheet :global(.cutting :is(td, th)) { padding-block: 1px; }
}
