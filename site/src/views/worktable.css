.worktable { position: relative; overflow: hidden; border-radius: 0; }
.worktable.dropping { outline: 3px dashed var(--paper); outline-offset: -8px; }
.worktable > svg { position: absolute; width: 100%; height: 100%; touch-action: none; user-select: none; }
.shape { cursor: grab; }

.is-tracing, .is-tracing .shape { cursor: crosshair; }
.is-reshaping .shape { opacity: 0.3; cursor: default; }
.is-reshaping :global(.warning-mark) { display: none; }
.draft { opacity: 0.8; cursor: crosshair; }
.sketch { opacity: 0.4; }

.halo, .selection, .measure, .dots {
  fill: none;
  stroke-linecap: round;
  stroke-linejoin: round;
  vector-effect: non-scaling-stroke;
  pointer-events: none;
}

.halo { stroke: white; stroke-width: 4px; }
.selection, .measure { stroke: var(--guide); stroke-width: 2px; }
.dots { stroke: var(--guide); stroke-width: 8px; }
.selection.is-crossed { stroke: var(--caution); }
.dots.small { stroke-width: 5px; }
.dots.first { stroke-width: 14px; }

.measure-text {
  fill: #075aad;
  stroke: white;
  stroke-width: 0.3em;
  stroke-linejoin: round;
  paint-order: stroke;
  font-weight: 700;
  text-anchor: middle;
  pointer-events: none;
}

/* Only the Tab key gets here, and it's out of the way until then. */
.crosshair-keys { position: absolute; top: 0.4rem; left: 0.4rem; max-width: 95%; height: auto; white-space: normal; pointer-events: none; }
.crosshair-keys:not(:focus) { opacity: 0; }

.invitation {
  position: absolute;
  inset: 0;
  width: min(22rem, 60%);
  height: fit-content;
  margin: auto;
  color: #6b6252;
  font: italic 1.2rem/1.4 var(--font-heading);
  text-align: center;
  pointer-events: none;
}

/* The paper is drawn small on a phone, and its lettering would be too. */
@media (max-width: 40rem) {
  .measure-text { font-size: 1.7em; }
  .worktable :global(.tag) { scale: 1.6; transform-box: fill-box; transform-origin: bottom left; }
}
