.heading { display: flex; align-items: center; gap: 0.3rem; }
.heading input { flex: 1; min-width: 0; font-size: 1.05rem; font-weight: 600; }
.facts { margin: 0; font-size: 0.82rem; }
.commands { display: flex; flex-wrap: wrap; align-items: center; gap: 0.2rem; }
.neighbors { display: grid; gap: 0.2rem; margin: -0.3rem 0 0; padding: 0; font-size: 0.82rem; }
.neighbors li { display: flex; justify-content: space-between; align-items: baseline; gap: 0.6rem; margin: 0; }
.neighbors button { min-width: 0; font-size: inherit; overflow-wrap: anywhere; white-space: normal; text-align: start; }
.neighbors span { flex: none; }
.revisions { margin-top: -0.4rem; }
.revisions button { font-size: inherit; }
