.top-bar {
  position: sticky;
  top: 0;
  z-index: 5;
  display: flex;
  flex-wrap: wrap;
  align-items: center;
  gap: 0.4rem 1.25rem;
  padding: 0.5rem 0.25rem;
  background: var(--background);
}

hgroup { flex: 1 0 15rem; }
hgroup p { margin: 0; font-size: 0.8rem; color: var(--muted-foreground); }
h1 { display: flex; align-items: center; gap: 0.5rem; font-size: 1.1rem; }

.controls { display: flex; align-items: center; gap: 0.5rem; }
.clock { margin: 0 0.4rem 0 0; font: 600 1.6rem var(--figures); }
.clock small { font-size: 1rem; color: var(--muted-foreground); }

.scores { flex: 1 0 12rem; display: flex; justify-content: end; gap: 1.25rem; margin: 0; }
.scores dd { font-size: 1.15rem; }

@media (max-width: 860px) {
  .top-bar { position: static; }
  .scores { justify-content: start; }
}
