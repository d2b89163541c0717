.waiting { grid-column: 1 / -1; display: flex; justify-content: space-between; align-items: center; gap: 0.5rem; font-size: 0.85rem; line-height: 1.25; }
.waiting small { display: block; }
.waiting small.lapsing { color: var(--missing); }
