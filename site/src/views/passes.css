.passes { outline: none; scroll-margin-top: 4.5rem; }
h2 small { font-weight: 400; }
.passes :global(small) { font-size: 0.78rem; color: var(--muted-foreground); }
.pager { display: flex; margin-block: -0.25rem; }
