p { margin: 0.25rem 0; }
svg { display: block; width: 100%; break-inside: avoid; font-size: 44px; }
rect, polyline { vector-effect: non-scaling-stroke; }
polyline { fill: none; stroke: var(--ink); stroke-width: 1.25; }
text { fill: var(--ink); dominant-baseline: central; }
.side, .plate-bottom .figure { text-anchor: end; }
.side { fill: var(--muted-foreground); }
.letter { fill: #222; font-size: 38px; font-weight: 700; text-anchor: middle; }

rect { fill: var(--pine); stroke: var(--grain); stroke-width: 0.5; }
.plate { fill: var(--plate); }
.mark-king, .mark-jamb { fill: var(--framing); }
.mark-junction_stud { fill: var(--corner); }
.mark-packer { fill: var(--packer); }

.letters { display: flex; flex-wrap: wrap; gap: 0.1rem 1.1rem; margin-bottom: 0.5rem; }
.joins, .note { color: var(--muted-foreground); }

/* A narrow screen scrolls the strips, to keep them readable. Paper can't, so there they shrink. */
@media screen {
  .rolls { overflow-x: auto; }
  svg { min-width: 40rem; }
}
