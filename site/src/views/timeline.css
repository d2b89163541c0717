.timeline { grid-column: 1 / -1; gap: 0.25rem; }
.legend { margin: 0 auto 0 0.5rem; }
.key-pass { background: currentColor; opacity: 0.5; }
.legend .key-overflow { border-radius: 50%; background: var(--missing); }

.scroller { overflow-x: auto; }
.chart { --labels: 3.4rem; position: relative; display: grid; gap: 3px; min-width: 44rem; padding-top: 1.1rem; }

.lane { display: grid; grid-template: 1.6rem / var(--labels) minmax(0, 1fr); align-items: center; font-size: 0.78rem; }
.lane.thin { grid-template-rows: 0.9rem; color: var(--muted-foreground); line-height: 1; }
.lane > svg, .plot, .plot > svg { display: block; width: 100%; height: 100%; }
.plot { position: relative; background: var(--background); }

.rainfall { fill: #6f8fc4; opacity: 0.7; }
.contact { stroke: var(--own); stroke-width: 8; }
.turn { stroke: #dbe5f8; stroke-width: 2; }
.jam { stroke: var(--missing); stroke-width: 8; stroke-dasharray: 8 4; }
.overhead { fill: var(--own); opacity: 0.28; }
.level { fill: var(--own); fill-opacity: 0.16; stroke: var(--own); vector-effect: non-scaling-stroke; }

.overflow {
  position: absolute;
  top: 0;
  z-index: 1;
  display: grid;
  place-content: center;
  width: 1rem;
  height: 1rem;
  translate: -50% -10%;
  border-radius: 50%;
  background: var(--missing);
  color: #20060b;
  font-size: 0.65rem;
}

.overlay { position: absolute; inset: 0 0 0 var(--labels); overflow: hidden; }
.overlay > * { position: absolute; top: 0; bottom: 0; }
.hour { padding-left: 0.25rem; border-left: 1px solid #ffffff1c; font-size: 0.7rem; color: var(--muted-foreground); }
.present { top: 1rem; border-left: 2px solid white; pointer-events: none; }

.group { top: 1.05rem; height: auto; padding: 0; border: 1px solid #0000; border-radius: 4px; background: none; cursor: pointer; }
.group:hover { background: #ffffff14; }
.group[aria-current="true"] { border-color: #ffffff66; background: #ffffff0c; }
