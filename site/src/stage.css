svg { cursor: grab; touch-action: none; user-select: none; -webkit-tap-highlight-color: transparent; }
svg:focus { outline: none; }
svg:focus-visible { outline: 3px solid var(--primary); outline-offset: -3px; }
svg.pointing { cursor: pointer; }
svg.tugging { cursor: grabbing; }

.tug-rope { fill: #fff7e6; stroke: #b5352a; stroke-width: 4; stroke-linecap: round; }

.bubble { fill: #fffcf5; }
.bubble text { fill: var(--ink); font: italic 600 16px var(--font-heading); text-anchor: middle; }
