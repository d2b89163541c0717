.choices { display: grid; gap: 0.25rem; margin-block: 0.75rem 0; padding: 0; list-style: none; }
.choices li { margin: 0; }

/* A choice that is too long for its line wraps, so that its marks and its stars stay in view. */
.choices button { flex-wrap: wrap; justify-content: end; width: 100%; padding-block: 0.25rem; white-space: normal; }
.cue { flex: 1; text-align: start; font-variant-numeric: tabular-nums; }
