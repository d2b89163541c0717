.recorders { grid-column: 1 / -1; display: grid; grid-template-columns: repeat(auto-fit, minmax(14.5rem, 1fr)); gap: 0.75rem; }
.recorder.served { border-color: var(--own); }
h2 small { font-size: 0.75rem; font-weight: 400; color: var(--muted-foreground); }

.gauge { height: 0.4rem; overflow: hidden; border-radius: 1rem; background: var(--secondary); }
.gauge div { height: 100%; background: var(--own); transition: width 0.3s; }

.prediction { display: grid; margin: 0; font-size: 0.85rem; }
.nothing { color: var(--muted-foreground); }

.recorder :global(li) { gap: 0; padding: 0.25rem 0; border: 0; background: var(--muted); }
.queue { gap: 0.3rem; margin-inline: -0.35rem; }
.final { display: grid; margin-block: 0; padding: 0; list-style: none; }
.recorder .final li { margin: 0; padding-left: 0.35rem; border-radius: var(--radius); }

.file { flex: 1; display: grid; grid-template-columns: 4.5rem minmax(0, 1fr) auto; align-items: center; }
.file .plain { display: block; width: 100%; padding: 0; }
.words { display: grid; padding-left: 0.45rem; font-size: 0.8rem; line-height: 1.3; }
