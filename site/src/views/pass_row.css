.pass { flex: 1; display: grid; grid-template: auto auto minmax(2.6rem, 1fr) / auto 1fr; align-items: center; gap: 0.15rem 0.5rem; }
.pass > p { display: contents; line-height: 1.25; }
.pass > p small { grid-column: 1 / -1; }
.orders { grid-area: 1 / 2; display: flex; flex-wrap: wrap; justify-content: end; align-items: center; gap: 0.25rem 0.4rem; }

/* A Give's card hangs from the whole of its button. */
.orders :global(span:has(> button)) { display: flex; }
