.stack-panel { display: grid; gap: 0.6rem; align-content: start; padding: 0.9rem 0.6rem; }
.stack-panel > hgroup, .stack-panel > p { padding-inline: 0.3rem; }
.stack-panel :global(ul) { gap: 1px; }

.stack-panel :global(li) {
  gap: 0;
  padding: 0;
  border: 0;
  background: none;
  box-shadow: none;
}

.stack-panel :global(li:has([aria-pressed="true"].shape-row)) { background: var(--accent); }

.shape-row {
  display: flex;
  flex: 1;
  align-items: center;
  gap: 0.55rem;
  width: 100%;
  min-width: 0;
  padding: 0.2rem 0.4rem 0.2rem 0.1rem;
  background: none;
}

.name { flex: 1; overflow: hidden; text-align: start; text-overflow: ellipsis; white-space: nowrap; }
.pin, .coat { display: flex; flex: none; color: var(--primary); }
