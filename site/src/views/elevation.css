.elevation { display: block; width: 100%; }
rect, line, circle { vector-effect: non-scaling-stroke; }
text { fill: var(--ink); text-anchor: middle; dominant-baseline: central; pointer-events: none; }
.name { font-weight: 700; }

.timber { fill: var(--pine); stroke: var(--grain); stroke-width: 0.75; }
.top_plate, .bottom_plate { fill: var(--plate); }
.king, .jamb, .sill { fill: var(--framing); }
.lintel { fill: var(--beam); }
/* Packing is out of sight behind its lintel, so it's a dashed outline, just inside the lintel's. */
.lintel_packing {
  fill: none;
  stroke: var(--pine);
  stroke-width: 1.25;
  stroke-dasharray: 4 3;
  transform: scale(0.98, 0.82);
  transform-box: fill-box;
  transform-origin: center;
}
.junction_stud, .block { fill: var(--corner); }
.packer { fill: var(--packer); stroke: var(--packer); }
.flat_packer { fill: var(--packer); stroke: var(--packer); stroke-width: 1.5; }
.timber.unsized { fill: var(--flag-wash); stroke: var(--flag); stroke-width: 2; stroke-dasharray: 6 4; }
.timber.lit { fill: var(--chalk); stroke: var(--chalk); stroke-width: 2; }

/* The fixtures' handles are under the lettering, and are pressed through it. */
.lettering { pointer-events: none; }
/* The label's stroke keeps whatever is under it clear of its letters. */
.lintel-label { fill: #fff; font-weight: 600; stroke: var(--beam); stroke-width: 0.5em; stroke-linejoin: round; paint-order: stroke; }
.lintel-label.unsized { fill: var(--flag); stroke: var(--flag-wash); }
.hole { fill: none; }
.glazed { fill: var(--glass); }
.adjoining { fill: var(--corner); opacity: 0.35; }
.sheet-join, .join-key line { stroke: var(--chalk); pointer-events: none; }
/* Joins differ by their pattern alone, which a black and white print keeps. A dot falls in each gap
   between dashes, so two joins that are too close to draw apart don't pass for a shared one. */
.join-first { stroke-dasharray: 7 4; }
.join-other { stroke-width: 2.25; stroke-linecap: round; stroke-dasharray: 0 5.5; stroke-dashoffset: 2; }
.join-shared { stroke-width: 2; }
.join-key { display: flex; flex-wrap: wrap; gap: 0 1.1rem; margin: 0; padding: 0.3rem 1.1rem; font-size: 0.85em; }
.join-key span { display: flex; align-items: center; gap: 0.5em; }
.dimension line { stroke: var(--ink); opacity: 0.55; }
.tag circle { fill: #fff; stroke: var(--grain); stroke-width: 0.75; }
.leader { stroke: var(--ink); }
.tag text { fill: #222; font-weight: 600; }
.unshown { margin: 0; padding: 0.3rem 1.1rem; font-size: 0.85em; font-weight: 600; }
