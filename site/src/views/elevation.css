rect, line, circle { vector-effect: non-scaling-stroke; }
text { fill: var(--ink); text-anchor: middle; dominant-baseline: central; pointer-events: none; }
.name { font-weight: 700; }

.timber { fill: var(--pine); stroke: var(--grain); stroke-width: 0.75; }
.top_plate, .bottom_plate { fill: var(--plate); }
.king, .jamb, .sill { fill: var(--framing); }
.lintel { fill: var(--beam); }
.junction_stud, .block { fill: var(--corner); }
.packer { fill: var(--packer); stroke: var(--packer); }
.timber.unsized { fill: var(--flag-wash); stroke: var(--flag); stroke-width: 2; stroke-dasharray: 6 4; }
.timber.lit { fill: var(--chalk); stroke: var(--chalk); stroke-width: 2; }

.lintel-label { fill: #fff; font-weight: 600; }
.lintel-label.unsized { fill: var(--flag); }
.hole { fill: none; }
.glazed { fill: var(--glass); }
.adjoining { fill: var(--corner); opacity: 0.35; }
.sheet-join { stroke: var(--chalk); stroke-dasharray: 7 4; pointer-events: none; }
.dimension line { stroke: var(--ink); opacity: 0.55; }
.tag circle { fill: #fff; stroke: var(--grain); stroke-width: 0.75; }
.tag text { fill: #222; font-weight: 600; }
