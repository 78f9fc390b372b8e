.printing { display: grid; grid-template: minmax(0, 1fr) / minmax(0, 1fr) 24rem; height: 100%; }
.stage { position: relative; overflow: hidden; }
.proof { position: absolute; width: 100%; height: 100%; padding: 1.5rem; overflow: visible; }
.base { fill: #d9d4c7; }
.marks { fill: var(--sheet-line); }
.printed { filter: url(#brushed); }
/* A second coat fills in the specks, and is darker, so that it shows on a thin shape too. */
.recoated { filter: brightness(0.94); }
.stencil { fill: var(--sheet); fill-opacity: 0.8; fill-rule: evenodd; stroke: var(--sheet-line); stroke-width: 0.3; }

ol { display: grid; gap: 0.2rem; margin: 0 0 -0.5rem; padding: 0; list-style: none; }
li { margin: 0; break-inside: avoid; }
.step { display: flex; align-items: start; justify-content: start; gap: 0.7rem; width: 100%; padding: 0.6rem; border-radius: var(--radius); }
.step:hover { background: var(--muted); }
.step[aria-current="true"] { box-shadow: inset 0 0 0 2px var(--primary); }
.passes { display: grid; gap: 0.25rem; min-width: 0; text-align: start; white-space: normal; }
.coat { display: flex; align-items: center; gap: 0.45rem; color: var(--primary); }
.pass { display: flex; align-items: baseline; gap: 0.45rem; overflow-wrap: anywhere; }
.pass > svg { flex: none; width: 0.85em; height: 0.85em; }

@media (prefers-reduced-motion: no-preference) {
  .stencil { animation: lay-down 0.5s ease-out; }
  .is-wet { animation: brush-on 1s 0.55s ease-in-out backwards; }
}

@keyframes lay-down {
  from { opacity: 0; transform: translate(6%, -8%) rotate(2deg); }
}

@keyframes brush-on {
  from { opacity: 0; clip-path: inset(0 100% 0 0); }
  to { clip-path: inset(0); }
}

@media (max-width: 60rem) {
  .printing { grid-template: min(60dvh, 85vw) auto / minmax(0, 1fr); height: auto; }
  .proof { padding: 0.6rem; }
}

@media print {
  .printing { display: block; }
  .stage, .controls { display: none; }
  .step[aria-current="true"] { box-shadow: none; }
}
