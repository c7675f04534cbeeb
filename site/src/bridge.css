.rope {
  fill: none;
  stroke: #5c4332;
  stroke-width: 3;
  stroke-linecap: round;
  stroke-linejoin: round;
}
.hanger { stroke: #8a735c; stroke-width: 1.2; }

.grain-0 { --wood: #dca765; }
.grain-1 { --wood: #cf9755; }
.grain-2 { --wood: #e5b77a; }
.boardwalk { --wood: #b9a48a; }

.top { fill: var(--wood); }
.edge { fill: color-mix(in srgb, var(--wood) 55%, #3d2010); }

.out .board { opacity: 0; transform: translateY(-70px) rotate(-50deg); }

@media (prefers-reduced-motion: no-preference) {
  .board { transition: transform 0.15s ease-in, opacity 0.1s; }
  .out .board { transition: transform 0.45s ease-out, opacity 0.45s ease-in; }
}
