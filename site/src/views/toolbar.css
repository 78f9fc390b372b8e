.toolbar {
  display: flex;
  flex-wrap: wrap;
  align-items: center;
  justify-content: space-between;
  gap: 0.4rem 0.8rem;
  padding: 0.4rem 0.6rem;
  border-inline: 1px solid var(--border);
}

.tool-hint {
  display: flex;
  flex-wrap: wrap;
  align-items: center;
  justify-content: center;
  gap: 0.2rem 0.8rem;
  min-height: 2.3rem;
  padding: 0.2rem 0.6rem;
  background: color-mix(in srgb, var(--mat) 75%, black);
  color: #dfeae7;
  font-size: 0.82rem;
}

.tool-hint p { margin: 0; text-align: center; }
.tool-hint label { font-size: inherit; }
