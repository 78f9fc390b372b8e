@import "stet/look";

@palette { color: #b5402c; gray: warm }

:root {
  --font-size: 0.9rem;
  --font-heading: "Iowan Old Style", "Palatino Linotype", Palatino, Georgia, serif;
  --spacing: 3.5px;
  --radius: 7px;

  /* The things on the table are the same color by day and by night. */
  --paper: #fbf7ec;
  --sheet: #e6cf9c;
  --sheet-line: #5b4520;
  --mat: #24403f;
  --caution: #d81b7a;
  --guide: #0a84ff;
}

.app {
  display: grid;
  grid-template: auto auto minmax(0, 1fr) / minmax(0, 1fr);
  height: 100dvh;
}

.app > main { min-height: 0; }
.screen { height: 100%; margin: 0; padding: 0; }
.app h2 { margin: 0; font-size: 1.1rem; }
.app h3 { margin: 0; font: 600 0.85rem var(--font-sans); }
.app hgroup p { margin: 0.15rem 0 0; font-size: 0.8rem; }
.panel { min-height: 0; overflow-y: auto; }

.sections > section { display: grid; gap: 0.7rem; padding: 0.9rem; }
.sections > section + section { border-top: 1px solid var(--border); }
.pair { display: grid; grid-template-columns: repeat(2, minmax(0, 1fr)); align-items: start; gap: 0.7rem; }

.mat {
  background:
    linear-gradient(rgb(255 255 255 / 0.06) 1px, transparent 1px) center / 28px 28px,
    linear-gradient(90deg, rgb(255 255 255 / 0.06) 1px, transparent 1px) center / 28px 28px,
    var(--mat);
}

/* A faded zoom button would look muddy where it lies over the edge of the paper. */
.mat button[aria-disabled="true"] { opacity: 1; color: var(--input); }

.paper { fill: var(--paper); }
.inked { fill-rule: evenodd; }

.stencil-number {
  display: inline-grid;
  flex: none;
  place-items: center;
  min-width: 1.3rem;
  height: 1.3rem;
  border-radius: 3px;
  background: var(--sheet);
  color: var(--sheet-line);
  font: 700 0.75rem var(--font-sans);
}

@media (max-width: 60rem) {
  .app { height: auto; }
  .panel { overflow: visible; }
}

@page { margin: 10mm; }

@media print {
  .app { display: block; height: auto; }
  .app:has(> .printout) > :not(.printout) { display: none; }
}
