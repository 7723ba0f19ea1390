p { margin: 0; }
section { margin-top: 1rem; }
h4 { margin: 0; padding-bottom: 0.2rem; border-bottom: 1px solid var(--border); font-size: 0.95rem; break-after: avoid; }
.stick { padding-top: 0.6rem; break-inside: avoid; font-variant-numeric: tabular-nums; }
.stick p { display: flex; gap: 0.75rem; }

/* On paper a size runs over many pages, so each row repeats it. */
small { margin-inline-start: auto; }
@media screen { small { display: none; } }

/* What no piece covers is the offcut. */
.bar {
  display: flex;
  height: 1.3rem;
  margin-block: 0.15rem 0.25rem;
  overflow: hidden;
  outline: 1px solid var(--grain);
  background: repeating-linear-gradient(135deg, var(--paper) 0 40%, var(--grain) 40% 50%) 0 0 / 8px 8px;
}
.bar > div {
  flex: none;
  container-type: inline-size;
  background: var(--pine);
  box-shadow: inset -1px 0 var(--grain), 1px 0 var(--grain);
  color: #222;
  font-size: 0.75rem;
  line-height: 1.3rem;
  text-align: center;
}
.bar > .ripped { background: color-mix(in srgb, var(--packer) 50%, white); }
@container (width < 2rem) { .bar span { display: none; } }

ol { display: flex; flex-wrap: wrap; gap: 0.2rem 0.3rem; margin: 0; padding: 0; list-style: none; }
li { margin: 0; padding: 0.1rem 0.4rem; border: 1px solid var(--border); border-radius: var(--radius); overflow-wrap: anywhere; }
em { font-weight: 600; white-space: nowrap; }
.item-number {
  display: inline-block;
  min-width: 1.5em;
  padding-inline: 0.2em;
  border: 1px solid var(--grain);
  border-radius: 1rem;
  line-height: 1.35;
  text-align: center;
}
