.sky { position: absolute; inset: 0; width: 100%; height: 100%; overflow: visible; }

.track { fill: none; stroke: var(--own); stroke-width: 1.2; stroke-dasharray: 2 4; opacity: 0.7; }
.halo { fill: var(--own); opacity: 0.14; }
.wings { fill: var(--own); }

.spacecraft text {
  fill: var(--own);
  font-size: 13px;
  font-weight: 600;
  text-anchor: middle;
  paint-order: stroke;
  stroke: #0a1230;
  stroke-width: 3;
}

.beam { stroke: var(--own); stroke-linecap: round; }
.glow { stroke-width: 9; opacity: 0.18; }
.packets { stroke-width: 2.5; stroke-dasharray: 4 12; }

.antenna polygon { stroke: #7688a6; stroke-width: 0.5; stroke-linejoin: round; }
.lamp { fill: #ffd583; }
.jammed polygon { stroke: var(--missing); }
.jammed .lamp { fill: var(--missing); }
