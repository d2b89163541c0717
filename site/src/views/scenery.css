.stars { stroke: #dfe9ff; stroke-width: 1.7; stroke-linecap: round; opacity: 0.8; }
.stars.faint { stroke-width: 1; opacity: 0.5; }
.dome { fill: none; stroke: #9db8ea; stroke-opacity: 0.16; }
.compass { fill: var(--muted-foreground); font-size: 11px; text-anchor: middle; }
.drops { stroke: #b5d0f5; stroke-opacity: 0.5; }

@media (prefers-reduced-motion: no-preference) {
  .drops { animation: fall 1.1s linear infinite; }
}

@keyframes fall { to { transform: translate(-80px, 400px); } }
