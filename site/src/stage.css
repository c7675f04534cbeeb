svg { cursor: grab; touch-action: none; user-select: none; -webkit-tap-highlight-color: transparent; }
svg:focus { outline: none; }
svg:focus-visible { outline: 3px solid var(--primary); outline-offset: -3px; }
svg.pointing { cursor: pointer; }
svg.tugging { cursor: grabbing; }

.tug-rope { fill: #fff7e6; stroke: #b5352a; stroke-width: 4; stroke-linecap: round; }

/* This fills the picture from just under the hint down, and no bubble rises out of it. */
.bubbles { position: relative; z-index: 2; flex: 1; overflow: hidden; pointer-events: none; }
.bubble {
  --unit: calc(100cqw / var(--view));
  position: absolute;
  left: calc(50% + (var(--x) - 48) * var(--unit));
  bottom: min(50cqh - var(--y) * var(--unit), 100% - 33 * var(--unit));
  width: calc(96 * var(--unit));
  height: calc(33 * var(--unit));
  fill: #fffcf5;
}
.bubble text { fill: var(--ink); font: italic 600 16px var(--font-heading); text-anchor: middle; }
