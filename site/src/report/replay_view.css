section { display: grid; grid-template: minmax(18rem, 1fr) auto auto / minmax(0, 1fr); gap: 0.4rem; }
.pane { position: relative; overflow: hidden; border: 1px solid #c9b99c; border-radius: 4px; }
canvas { position: absolute; }
.transport { display: flex; align-items: center; gap: 0.6rem; }
input { flex: 1; min-width: 0; }
time { width: 4.2rem; font-variant-numeric: tabular-nums; text-align: end; white-space: nowrap; }
.readings { display: flex; justify-content: space-between; margin: 0; font-size: 0.9rem; }
.readings strong { display: inline-block; min-width: 2.4em; }
