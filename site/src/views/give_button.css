/* The card is dressed as a tooltip. */
:global(.losses) { --popover-width: max-content; }
:global(.losses > *) { padding: 0.25rem 0.5rem; border: 0; border-radius: 0.4rem; background: var(--foreground); color: var(--background); font-size: 0.8rem; }
