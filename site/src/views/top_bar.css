.top-bar {
  position: sticky;
  top: 0;
  z-index: 5;
  display: flex;
  flex-wrap: wrap;
  align-items: center;
  gap: 0.4rem 1.25rem;
  padding: 0.5rem 0.25rem;
  background: var(--background);
}

hgroup { flex: 1 1 auto; }
hgroup p { margin: 0; font-size: 0.8rem; color: var(--muted-foreground); }
h1 { display: flex; align-items: center; gap: 0.5rem; font-size: 1.1rem; }

.controls { display: flex; align-items: center; gap: 0.5rem; }
.clock { margin: 0 0.4rem 0 0; font: 600 1.6rem var(--figures); }
.clock small { font-size: 1rem; color: var(--muted-foreground); }

.scores { flex: 1 0 auto; display: flex; justify-content: end; gap: 1.25rem; margin: 0; }
.scores dd { font-size: 1.15rem; }

.unsaved { flex-basis: 100%; margin: 0; padding-block: 0.35rem; }

/* On a small screen the bar scrolls away, and the clock stays within reach of a thumb. */
@media (max-width: 1180px) {
  .top-bar { position: static; column-gap: 0.75rem; }

  .time {
    position: fixed;
    inset: auto 0 0;
    z-index: 5;
    justify-content: center;
    padding: 0.5rem;
    border-top: 1px solid var(--border);
    background: var(--background);
  }
}

@media (max-width: 840px) {
  hgroup { flex-basis: 100%; }
  .scores { justify-content: start; gap: 0.75rem; }
  .clock { font-size: 1.3rem; }
}

/* On the narrowest phones, the speeds share whatever room the clock leaves them. */
@media (max-width: 374px) {
  .time { gap: 0.25rem; padding-inline: 0.35rem; }
  .clock { margin: 0; }
  .segmented { flex: 1; }
  .segmented button { flex: 1; min-width: 0; padding-inline: 0; }
}
