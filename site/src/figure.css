.fur { fill: var(--fur); }
.mane { fill: var(--mane); }
.face { fill: var(--face); }
.blanket { fill: var(--blanket); }
.muzzle { fill: #dcc3ae; }
.horn { fill: #f7ebd0; stroke: #9d8767; stroke-width: 0.8; }
.hoof, .pupil { fill: #211815; }

.leg { --leg: color-mix(in srgb, var(--fur) 70%, var(--mane)); }
.leg.far { --leg: color-mix(in srgb, var(--mane) 68%, #120c0a); }

.thigh, .shin, .tufts, .trim, .line, .lids { fill: none; stroke-linecap: round; }
.thigh, .shin { stroke: var(--leg); }
.tufts { stroke: var(--mane); stroke-width: 1.8; }
.trim { stroke: #fbe7b0; stroke-width: 2.6; stroke-dasharray: 1 5; }
.line { stroke: #5d4438; stroke-width: 1.8; }
.lids { stroke: #17100d; stroke-width: 2; }
