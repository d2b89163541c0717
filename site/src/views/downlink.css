.key-received { background: linear-gradient(135deg, #179cb4 50%, #5f9a4a 50%); }
.key-missing { background: var(--missing); }
.key-requested { background: var(--requested); }
.key-unsent { border: 1px solid #4a5d85; }

.uplink {
  flex: 1 0 3.4rem;
  min-height: 0;
  margin: 0;
  padding: 0.4rem 0.6rem;
  overflow-y: auto;
  contain: size;
  border-radius: 0.4rem;
  background: var(--background);
  color: var(--muted-foreground);
  font-size: 0.8rem;
}

.uplink b { color: var(--requested); font-weight: 500; }
