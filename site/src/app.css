.top-bar {
  display: flex;
  flex-wrap: wrap;
  align-items: center;
  gap: 0.5rem 1.25rem;
  padding: 0.6rem var(--gutter);
  border-top: 5px solid var(--framing);
  border-bottom: 1px solid var(--border);
}
h1 { display: flex; align-items: center; gap: 0.5rem; margin: 0; font-size: 1.15rem; }
h1 :global(svg) { color: var(--beam); }
.job-name { flex: 1 1 7rem; width: 7rem; max-width: 18rem; }
.job-name:not(:hover, :focus) { border-color: transparent; background: none; box-shadow: none; }
.actions { --gap: 0.35rem; margin-inline-start: auto; }
.notice {
  margin: 0;
  padding: 0.35rem var(--gutter);
  background: light-dark(#f8efd9, #2e281b);
  font-size: 0.85rem;
}

.app { --gutter: clamp(0.75rem, 2vw, 1.5rem); }
main { max-width: 100rem; margin-inline: auto; padding: 0.5rem var(--gutter) 3rem; }
.wall-tabs { display: flex; align-items: center; gap: 0.75rem; margin-bottom: 0.75rem; }
.wall-tabs :global([role="tablist"]) { min-width: 0; overflow-x: auto; }
.wall-tabs > button { flex: none; }

/* The dot takes no room, or it would move the next tab out from under a click as it appeared. */
.wall-tabs :global([role="tab"]) { position: relative; padding-inline-end: 0.75rem; }
.warning-dot { position: absolute; inset: 0.45rem 0.1rem auto auto; padding: 4px; border-radius: 50%; background: var(--flag); }

.workspace {
  display: grid;
  grid-template: "bench fields" auto "lists fields" 1fr / minmax(0, 1fr) 20rem;
  gap: 1rem;
  align-items: start;
}

@media (width < 60rem) {
  .workspace { grid-template: "bench" "fields" "lists" / minmax(0, 1fr); }
}

@media print {
  .actions, .app:has(:global(.printout)) > :is(header, main, .notice) { display: none; }
}
