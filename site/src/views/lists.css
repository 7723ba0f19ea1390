.lists { grid-area: lists; display: grid; grid-template-columns: minmax(0, 1fr); gap: 0.75rem; }

/* A phone has no room for all the tabs in one row, and the last would be out of sight. */
.lists > :global([role="tablist"]) { flex-wrap: wrap; row-gap: 0; }
