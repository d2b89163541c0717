.dish-panel { gap: 0; padding: 0; overflow: hidden; }
.scene { position: relative; flex: 1; min-height: min(21rem, 75vw); }

header { position: relative; display: flex; justify-content: space-between; align-items: start; padding: 0.75rem; }
h2 { max-width: 45%; }

.instruments { display: grid; grid-template-columns: 4.5rem 4.5rem 6rem 1fr; margin: 0; padding: 0.5rem 0.85rem; }
.signal { display: grid; grid-template-columns: 1fr 2.2rem; align-items: center; gap: 0.5rem; color: #5fe0a0; }
.signal.weak { color: var(--requested); }

.bars { height: 0.8rem; background: var(--secondary); mask: repeating-linear-gradient(90deg, #000 0 5px, #0000 5px 7px); }
.bars span { display: block; height: 100%; background: currentColor; }
