section:focus { outline: none; }
ul { display: grid; gap: 0.75rem; margin: 0; padding: 0; }
.weak-spot { display: flex; gap: 0.6rem; margin: 0; overflow-wrap: anywhere; }
.weak-spot p { margin: 0 0 0.3rem; font-size: 0.82rem; }
.remedies { display: flex; gap: 0.35rem; }
.all-clear { display: flex; align-items: center; gap: 0.4rem; margin: 0; }

.letter {
  display: grid;
  flex: none;
  place-items: center;
  min-width: 1.4rem;
  height: 1.4rem;
  border-radius: 1rem;
  background: var(--caution);
  color: white;
  font-size: 0.75rem;
  font-weight: 700;
}
