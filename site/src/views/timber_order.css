p, h3, ul { margin: 0; }
h3 { font-size: 0.95rem; }
.covers, .left-out { overflow-wrap: anywhere; }
.left-out.flagged { padding: 0.6rem 1rem; color: var(--flag); background: var(--flag-wash); border-radius: var(--radius); }
.flagged h3 { color: inherit; }
ul { padding-inline-start: 1.1rem; }
li { margin: 0.2rem 0 0; break-inside: avoid; }

.order :global(table) { table-layout: auto; width: 100%; min-width: 0; }
.order :global(:is(td, th)) { width: auto; min-width: 0; height: auto; padding: 0.4rem 0.35rem; vertical-align: top; white-space: normal; }
.purchase { white-space: nowrap; font-variant-numeric: tabular-nums; }
