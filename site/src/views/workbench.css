.bench { background: var(--paper); border: 1px solid var(--border); border-radius: 10px; overflow: hidden; }
.bench :global(.zoomable-frame) { background: none; border: 0; border-radius: 0; }
.bench :global(.zoomable-buttons) { inset: 0.35rem 0.5rem auto auto; }
.tools { --gap: 0.5rem 0.75rem; padding: 0.6rem 0.9rem; background: var(--card); border-bottom: 1px solid var(--border); }

/* On a phone, the zoom buttons would cover the wall, so they get a band of their own. */
@media (width < 40rem) {
  .bench :global(#board) { margin-block: 2.75rem 1rem; }
  .tools { --gap: 0.5rem; padding-inline: 0.5rem; }
  .tools button { flex: auto; padding-inline: 0.5rem; }
  .tools button :global(svg) { display: none; }
  .tools .end { margin: 0; }
}

@media print { .tools { display: none; } }
