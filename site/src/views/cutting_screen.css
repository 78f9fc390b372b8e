.cutting { display: grid; grid-template: minmax(0, 1fr) / 11rem minmax(0, 1fr) 24rem; height: 100%; }
.cards { display: grid; align-content: start; gap: 0.3rem; padding: 0.6rem; }
.stage { position: relative; min-height: 0; }
.stage :global(.zoomable-frame) { border-radius: 0; background: none; }
.pattern { width: 100%; height: 100%; padding: 1rem; }
.pattern :global(.cuts path) { stroke-width: 1px; vector-effect: non-scaling-stroke; }
section > p { margin: 0; }
.alert ul { margin: 0; padding: 0; list-style: none; }
.openings { font-size: 0.82rem; }
.openings :global(:is(td, th)) { height: auto; padding: 0.3rem 0.4rem; }

@media (max-width: 60rem) {
  .cutting { grid-template: auto min(60dvh, 85vw) auto / minmax(0, 1fr); height: auto; }
  .cards { grid-auto-flow: column; grid-auto-columns: 7rem; overflow-x: auto; }
}
