svg { cursor: grab; touch-action: none; user-select: none; -webkit-tap-highlight-color: transparent; }
svg.tugging { cursor: grabbing; }

.tug-rope { fill: #fff7e6; stroke: #b5352a; stroke-width: 4; stroke-linecap: round; }
