ul { display: grid; gap: 0.4rem; padding-left: 1.1rem; }
