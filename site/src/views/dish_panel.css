.dish-panel { gap: 0; padding: 0; overflow: hidden; }
.scene { flex: 1; display: grid; grid-template-rows: auto 1fr; min-height: min(23rem, 75vw); overflow: hidden; }

/* The satellites stay below the heading, and only the scenery runs on behind it. */
.view { position: relative; }
header { z-index: 1; display: flex; justify-content: space-between; align-items: start; gap: 0.5rem; padding: 0.75rem 0.75rem 0; }
header button { flex: none; }

/* It has room for a second line, so that the sky doesn't jump when the words change. */
h2 { min-height: 2lh; }

.instruments { display: grid; grid-template-columns: 4.5rem 4.5rem 6rem 1fr; margin: 0; padding: 0.5rem 0.85rem; }
.signal { display: grid; grid-template-columns: 1fr 2.2rem; align-items: center; gap: 0.5rem; color: #5fe0a0; }
.signal.weak { color: var(--requested); }

.bars { height: 0.8rem; background: var(--secondary); mask: repeating-linear-gradient(90deg, #000 0 5px, #0000 5px 7px); }
.bars span { display: block; height: 100%; background: currentColor; }
