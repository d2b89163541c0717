.piece-map { position: relative; display: block; aspect-ratio: 3 / 2; overflow: hidden; border-radius: 3px; }
canvas, .tiles { position: absolute; inset: 0; width: 100%; height: 100%; }

.tiles { display: grid; grid-auto-rows: minmax(0, 1fr); }
.columns-6 { grid-template-columns: repeat(6, minmax(0, 1fr)); }
.columns-9 { grid-template-columns: repeat(9, minmax(0, 1fr)); }
.columns-12 { grid-template-columns: repeat(12, minmax(0, 1fr)); }

.tile { display: grid; place-content: center; font: 0.72rem var(--figures); }
.unsent { background: #0a101e; border: solid #223050; border-width: 0 1px 1px 0; }
.missing { color: var(--missing); background: currentColor; }
.requested { color: var(--requested); background: currentColor; }

.large .missing, .large .requested {
  border: 1px solid color-mix(in srgb, currentColor 70%, #0a101e);
  background: color-mix(in srgb, currentColor 18%, #0a101e);
}

.large .requested { border-style: dashed; }

.stars { color: #ffd583; white-space: nowrap; }
