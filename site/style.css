@import "stet/look";

@palette { color: #4f8cff; gray: cool }

:root {
  color-scheme: dark;
  --font-size: 14px;
  --figures: ui-monospace, "SF Mono", Menlo, Consolas, "Liberation Mono", monospace;
  --background: #080d18;
  --card: #101828;
  --popover: #172136;
  --muted: #18233a;
  --secondary: #1d2a44;
  --accent: #273756;
  --border: #223050;
  --foreground: #e8eefb;
  --muted-foreground: #93a3c0;
}

.console { max-width: 1640px; margin: 0 auto; padding: 0 0.75rem 2rem; }

dt { font-size: 0.72rem; color: var(--muted-foreground); white-space: nowrap; }
dd { margin: 0; font-family: var(--figures); font-weight: 600; }
