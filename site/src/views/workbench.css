.bench { background: var(--paper); border: 1px solid var(--border); border-radius: 10px; overflow: hidden; }
.bench :global(.zoomable-frame) { background: none; border: 0; border-radius: 0; }
.bench :global(.zoomable-buttons) { inset: 0.35rem 0.5rem auto auto; }
.tools { --gap: 0.5rem 0.75rem; padding: 0.6rem 0.9rem; background: var(--card); border-bottom: 1px solid var(--border); }

/* The zoom buttons get a band of their own. A drawing's top two ems, which are 2.5% of its width,
   have no sizes or numbers in them (rules/paper.stet), so they count towards the band. */
.bench :global(#board) { margin-top: max(0px, 2.75rem - 2.5%); }

@media (width < 40rem) {
  .bench :global(#board) { margin-block: 2.75rem 1rem; }
  .tools { --gap: 0.5rem; padding-inline: 0.5rem; }
  .tools button { flex: auto; padding-inline: 0.5rem; }
  .tools button :global(svg) { display: none; }
  .tools .end { margin: 0; }
}

@media print { .tools { display: none; } }
