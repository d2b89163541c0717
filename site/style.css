@import "stet/look";

@palette { color: #4f8cff; gray: cool }

/* The console is always dark on a screen. The light colors are for paper. */
:root {
  color-scheme: dark;
  --font-size: 14px;
  --figures: ui-monospace, "SF Mono", Menlo, Consolas, "Liberation Mono", monospace;
  --background: light-dark(white, #080d18);
  --card: light-dark(white, #101828);
  --popover: light-dark(white, #172136);
  --muted: light-dark(white, #18233a);
  --secondary: light-dark(white, #1d2a44);
  --accent: light-dark(white, #223050);
  --border: #223050;
  --foreground: light-dark(black, #e8eefb);
  --muted-foreground: light-dark(black, #93a3c0);
  --missing: #ff5c72;
  --requested: #ffc94d;
}

/* Whatever belongs to a satellite is drawn in its color. */
.of-petrel { --own: #3fdcc0; }
.of-squall { --own: #b79bff; }
.of-ember { --own: #ff9a56; }
.of-floe { --own: #74bfff; }
.of-barley { --own: #bfe060; }

.console { max-width: 1640px; margin: 0 auto; padding: 0 0.75rem 4.5rem; }
.toasts { --toasts-inset: auto 1rem 4rem auto; }

/* Alarms move into an open dialog, where a pile of them would hide its title. The newest is first. */
:modal .toast:not(:first-child) { display: none; }

dt { font-size: 0.72rem; color: var(--muted-foreground); white-space: nowrap; }
dd { margin: 0; font-family: var(--figures); font-weight: 600; }

.panels { display: grid; grid-template-columns: minmax(0, 1.5fr) minmax(0, 1.05fr) minmax(0, 1fr); gap: 0.75rem; }
.records { grid-column: 1 / -1; display: grid; grid-template-columns: repeat(auto-fit, minmax(min(34rem, 100%), 1fr)); align-items: start; gap: 0.75rem; }

.panel {
  display: flex;
  flex-direction: column;
  gap: 0.55rem;
  min-width: 0;
  padding: 0.75rem 0.85rem;
  border: 1px solid var(--border);
  border-radius: 0.75rem;
  background: var(--card);
}

.panel h2 { margin: 0; font-size: 1rem; }
.panel > header { display: flex; flex-wrap: wrap; justify-content: space-between; align-items: center; gap: 0 0.5rem; }
.panel > header p { margin: 0; font-size: 0.8rem; color: var(--muted-foreground); }
.own { color: var(--own); }

.legend { display: flex; flex-wrap: wrap; gap: 0.1rem 0.65rem; margin: 0; padding: 0; font-size: 0.72rem; color: var(--muted-foreground); }
.legend li { display: flex; align-items: center; gap: 0.25rem; margin: 0; }
.legend i { width: 0.55rem; height: 0.55rem; border-radius: 2px; }

dialog .panel { padding: 0; border: 0; background: none; }

@media (max-width: 1080px) {
  .panels { grid-template-columns: repeat(auto-fit, minmax(min(22rem, 100%), 1fr)); }
  .panels > :first-child { grid-column: 1 / -1; }
}
