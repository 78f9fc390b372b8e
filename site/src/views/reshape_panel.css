.step { display: flex; align-items: end; gap: 0.3rem; }
.step label { flex: 1; min-width: 0; }
p { margin: 0; }
