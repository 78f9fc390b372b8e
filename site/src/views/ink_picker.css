.inks { display: flex; flex-wrap: wrap; align-items: center; gap: 0.45rem; }

.swatch {
  width: 1.55rem;
  height: 1.55rem;
  min-height: 0;
  border-radius: 50%;
  box-shadow: 0 0 0 1px rgb(128 128 128 / 0.5);
}

.swatch[aria-pressed="true"] { box-shadow: 0 0 0 2px var(--background), 0 0 0 4px var(--foreground); }
