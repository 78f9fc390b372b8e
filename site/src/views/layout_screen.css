.layout {
  display: grid;
  grid-template: "left middle right" minmax(0, 1fr) / 14.5rem minmax(0, 1fr) 19.5rem;
  height: 100%;
}

.middle { display: grid; grid-area: middle; grid-template: auto auto minmax(0, 1fr) auto / minmax(0, 1fr); }
.left { grid-area: left; }
.left[inert] { opacity: 0.5; }
.right { grid-area: right; }

.stencil-row {
  --card-height: 5.2rem;
  display: flex;
  align-items: center;
  gap: 0.25rem;
  min-height: 8.5rem;
  padding: 0.4rem 0.9rem;
  overflow-x: auto;
  border-inline: 1px solid var(--border);
}

.count { display: grid; flex: 0 0 9.5rem; justify-items: start; gap: 0.5rem; }
.stencil-row :global(.stencil-card) { flex: 0 0 7.6rem; min-width: 0; }

@media (max-width: 60rem) {
  .layout { grid-template: "middle" auto "right" auto "left" auto / minmax(0, 1fr); height: auto; }
  .middle { grid-template-rows: auto auto min(65dvh, 90vw) auto; }
}
