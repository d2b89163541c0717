.log { --background: var(--card); }
.log :global(td), .log :global(th) { height: auto; padding-block: 0.3rem; font-size: 0.8rem; }
.log :global(td:last-child) { width: 55%; white-space: normal; }
