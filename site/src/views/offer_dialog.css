.offer { width: min(58rem, 100vw - 1.5rem); max-width: none; }
.comparison { --height: min(26rem, 52dvh); display: grid; grid-template-columns: minmax(0, 1fr) 18rem; gap: 1rem; }
.preview { height: var(--height); overflow: hidden; border-radius: var(--radius); }
.preview svg { width: 100%; height: 100%; }

/* A mark is as wide on the screen however thin its seam is, and shows against any ink. */
.seam-halo, .seams { fill: none; stroke-linecap: round; vector-effect: non-scaling-stroke; }
.seam-halo { stroke: white; stroke-width: 10px; }
.seams { stroke: var(--caution); stroke-width: 6px; }

.swaps { display: flex; flex-direction: column; gap: 0.5rem; max-height: var(--height); }
.counts { margin-block: 0.8rem; }
.swaps p { margin: 0; }
.swaps ul { margin: 0; padding: 0; overflow-y: auto; list-style: none; overflow-wrap: anywhere; }
.swaps li { margin: 0; padding: 0.2rem 1px; content-visibility: auto; contain-intrinsic-size: auto 1.3rem; }
.swaps strong { margin-inline-start: 0.3em; }
footer { display: flex; flex-wrap: wrap; justify-content: end; gap: 0.5rem; }

@media (max-width: 45rem) {
  .comparison { --height: 28dvh; grid-template-columns: minmax(0, 1fr); }
}
