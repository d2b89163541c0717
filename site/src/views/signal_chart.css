svg { grid-column: 1 / -1; width: 100%; height: 100%; contain: size; border-radius: 0.3rem; background: var(--background); }

.heard, .handover, .now { vector-effect: non-scaling-stroke; }
.heard { fill: var(--own); fill-opacity: 0.1; stroke: var(--own); stroke-opacity: 0.7; }
.served { fill: var(--own); fill-opacity: 0.8; }
.turning { stroke: #dbe5f8; stroke-width: 28; stroke-dasharray: 1.2; }
.handover { stroke: var(--requested); stroke-width: 2; stroke-dasharray: 4 2; }
.now { stroke: white; stroke-width: 1.5; }

.key-signal { border: 1px solid currentColor; }
.key-served { background: currentColor; }
.key-turning { background: repeating-linear-gradient(90deg, #dbe5f8 0 1.5px, #0000 1.5px 3px); }
.legend .key-handover { width: 2px; border-radius: 0; background: var(--requested); }
