.top-bar {
  display: flex;
  flex-wrap: wrap;
  align-items: center;
  gap: 0.25rem 0.9rem;
  padding: 0.45rem 0.9rem;
  border-bottom: 1px solid var(--border);
}

h1 { display: flex; align-items: center; gap: 0.5rem; margin: 0; font-size: 1.15rem; white-space: nowrap; }
h1 :global(svg) { color: var(--primary-text); }

.title {
  flex: 1 1 6rem;
  width: auto;
  min-width: 0;
  max-width: 17rem;
  border-color: transparent;
  background: none;
  box-shadow: none;
  font: italic 1.05rem var(--font-heading);
}

.title:hover, .title:focus { border-color: var(--input); }
.actions { display: flex; align-items: center; gap: 0.15rem; margin-inline-start: auto; }
.divider { height: 1.3rem; margin-inline: 0.3rem; border-inline-start: 1px solid var(--border); }
.screens { margin: 0 auto -0.45rem; border: 0; box-shadow: none; }
.screens :global([role="tab"]) { padding-inline: 0.4rem; font-size: 0.95rem; }

@media print {
  .screens, .actions { display: none; }
}

@media (max-width: 40rem) {
  .screens { order: 1; width: 100%; }
  .screens :global([role="tab"]) { flex: 1; }
}
