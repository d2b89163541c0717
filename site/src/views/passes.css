.passes { outline: none; scroll-margin-top: 4.5rem; }
h2 small { font-weight: 400; }
small { font-size: 0.78rem; color: var(--muted-foreground); }
.pager { display: flex; margin-block: -0.25rem; }

.pass { flex: 1; display: grid; grid-template: auto auto minmax(2.6rem, 1fr) / auto 1fr; align-items: center; gap: 0.15rem 0.5rem; }
.pass > p { display: contents; line-height: 1.25; }
.pass > p small { grid-column: 1 / -1; }
.orders { grid-area: 1 / 2; display: flex; flex-wrap: wrap; justify-content: end; align-items: center; gap: 0.25rem 0.4rem; }
.pass > svg { grid-column: 1 / -1; width: 100%; height: 100%; contain: size; border-radius: 0.3rem; background: var(--background); }

/* A Give's card is dressed as a tooltip, and hangs from the whole of its button. */
.orders :global(span:has(> button)) { display: flex; }
:global(.losses) { --popover-width: max-content; }
:global(.losses > *) { padding: 0.25rem 0.5rem; border: 0; border-radius: 0.4rem; background: var(--foreground); color: var(--background); font-size: 0.8rem; }

.waiting { grid-column: 1 / -1; display: flex; justify-content: space-between; align-items: center; gap: 0.5rem; font-size: 0.85rem; line-height: 1.25; }
.waiting small { display: block; }
.waiting .lapsing { color: var(--missing); }

.heard, .handover, .now { vector-effect: non-scaling-stroke; }
.heard { fill: var(--own); fill-opacity: 0.1; stroke: var(--own); stroke-opacity: 0.7; }
.served { fill: var(--own); fill-opacity: 0.8; }
.turning { stroke: #dbe5f8; stroke-width: 28; stroke-dasharray: 1.2; }
.handover { stroke: var(--requested); stroke-width: 2; stroke-dasharray: 4 2; }
.now { stroke: white; stroke-width: 1.5; }

.key-signal { border: 1px solid currentColor; }
.key-served { background: currentColor; }
.key-turning { background: repeating-linear-gradient(90deg, #dbe5f8 0 1.5px, #0000 1.5px 3px); }
.legend .key-handover { width: 2px; border-radius: 0; background: var(--requested); }
