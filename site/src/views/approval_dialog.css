.approval { width: min(44rem, 100vw - 1.5rem); max-width: none; }
figure { display: grid; gap: 0.4rem; margin: 0; }
figure svg { width: 100%; aspect-ratio: 1; border: 1px solid var(--border); border-radius: var(--radius); background: var(--paper); }
figcaption { display: flex; flex-wrap: wrap; gap: 0 0.5rem; color: var(--foreground); }
footer { display: flex; flex-wrap: wrap; justify-content: end; gap: 0.5rem; }
.another { margin-inline-end: auto; }
.outline { fill: none; stroke: var(--guide); stroke-width: 1px; vector-effect: non-scaling-stroke; }
