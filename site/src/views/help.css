.help { width: min(34rem, 100vw - 1.5rem); max-width: none; }
ol { display: grid; gap: 0.6rem; margin-top: 0.8rem; }
