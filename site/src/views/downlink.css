.key-received { background: linear-gradient(135deg, #179cb4 50%, #5f9a4a 50%); }
.key-missing { background: var(--missing); }
.key-requested { background: var(--requested); }
.key-unsent { border: 1px solid #4a5d85; }

/* Its size doesn't follow its contents, so the page stays still as the button comes and goes. */
.requests {
  flex: 1 0 6rem;
  display: flex;
  flex-direction: column;
  gap: 0.25rem;
  padding: 0.4rem 0.6rem;
  contain: size;
  outline: none;
  border-radius: 0.4rem;
  background: var(--background);
  color: var(--muted-foreground);
  font-size: 0.8rem;
}

.uplink { flex: 1; min-height: 0; margin: 0; overflow-y: auto; }
.uplink b { color: var(--requested); font-weight: 500; }

.request { display: flex; align-items: center; gap: 0.5rem; line-height: 1.2; }
.request button { flex: none; }
.request small { font-size: inherit; }
