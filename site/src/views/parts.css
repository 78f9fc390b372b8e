.ink-dot {
  display: inline-block;
  flex: none;
  width: 0.85em;
  height: 0.85em;
  border-radius: 50%;
  box-shadow: 0 0 0 1px rgb(128 128 128 / 0.5);
  print-color-adjust: exact;
}

.shape-icon {
  flex: none;
  width: 1.9rem;
  height: 1.9rem;
  padding: 3px;
  border-radius: 5px;
  background: var(--paper);
}

.stencil-card {
  display: grid;
  gap: 0.35rem;
  padding: 0.35rem;
  border-radius: var(--radius);
  text-align: start;
}

.stencil-card:hover { background: var(--muted); }
.stencil-card[aria-current="true"] { box-shadow: inset 0 0 0 2px var(--primary); }
.stencil-card svg { width: 100%; height: auto; max-height: var(--card-height, 9rem); }
.sheet { fill: var(--sheet); }
.marks { fill: var(--sheet-line); }
.caption { display: flex; flex-wrap: wrap; align-items: center; gap: 0.3rem; }

.warning-mark { pointer-events: none; }
.warning-mark path { fill: none; stroke: var(--caution); vector-effect: non-scaling-stroke; }
.warning-mark .loose { fill: color-mix(in srgb, var(--caution) 18%, transparent); stroke-width: 2px; stroke-dasharray: 5 3; }
.warning-mark .fragile { stroke-width: 3px; stroke-linecap: round; }
.warning-mark circle { fill: var(--caution); stroke: white; stroke-width: 1.5px; vector-effect: non-scaling-stroke; }
.warning-mark text { fill: white; font-weight: 700; text-anchor: middle; dominant-baseline: central; }
