h2 { outline: none; }
.choices { display: grid; gap: 0.25rem; margin-block: 0.75rem 0; padding: 0; list-style: none; }
.choices li { margin: 0; }
.choices button { width: 100%; }
.cue { margin-right: auto; font-variant-numeric: tabular-nums; }
