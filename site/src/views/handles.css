rect, circle { vector-effect: non-scaling-stroke; }

.handle { cursor: grab; outline: none; }
.handle:active { cursor: grabbing; }
.handle rect { fill: var(--chalk); fill-opacity: 0; stroke-width: 2; }
.handle:hover rect { fill-opacity: 0.1; }
.selected rect, .handle:focus-visible rect { stroke: var(--chalk); }
.handle.misfit rect { fill: var(--flag-wash); fill-opacity: 0.75; stroke: var(--flag); stroke-dasharray: 6 4; }
text { fill: var(--flag); font-weight: 700; text-anchor: middle; }

.knob { fill: var(--chalk); stroke: var(--paper); stroke-width: 2; cursor: ew-resize; }
.knob-head, .knob-sill { cursor: ns-resize; }
.handle:not(.selected) .knob { display: none; }
