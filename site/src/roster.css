/* In a narrow window the cards scroll sideways, so that the bridge stays in sight. */
.roster {
  display: grid;
  grid-auto-flow: column;
  grid-auto-columns: minmax(14.5rem, 1fr);
  gap: 0.5rem;
  margin: -3px calc(-1 * var(--gutter));
  padding: 3px var(--gutter);
  overflow-x: auto;
}

.yak-card {
  display: flex;
  align-items: center;
  gap: 0.6rem;
  height: auto;
  padding: 0.5rem 0.7rem 0.5rem 0.55rem;
  border: 1px solid #e4d7c0;
  border-radius: 0.8rem;
  background: #fffcf5;
  text-align: start;
  cursor: pointer;
}
.yak-card:hover { border-color: var(--blanket); }
.yak-card[aria-pressed="true"] { border-color: var(--blanket); box-shadow: 0 0 0 2px var(--blanket); }

.portrait { display: grid; justify-items: center; gap: 0.35rem; }
.portrait svg {
  width: 3.3rem;
  height: 3.3rem;
  overflow: visible;
  border-radius: 50%;
  background: color-mix(in srgb, var(--blanket) 28%, white);
}

.hooves { display: flex; gap: 3px; }
.hooves span { width: 8px; height: 7px; border-radius: 4px 4px 1px 1px; background: #cdbfa8; translate: 0 -3px; }
.hooves .down { background: var(--ink); translate: none; }

.details { display: grid; flex: 1; min-width: 0; line-height: 1.35; }
.details small { color: #6d5c50; font-size: 0.75rem; font-weight: 400; }
.carries { white-space: nowrap; }
.heading { display: flex; justify-content: space-between; align-items: baseline; }
.heading strong { font: 700 1.15rem var(--font-heading); }
.mood { color: #2f6f4f; font-size: 0.78rem; font-weight: 600; }
.held-up { color: #a83a2a; }

.gauge { display: flex; align-items: center; gap: 0.4rem; }
.track { position: relative; flex: 1; height: 6px; border-radius: 3px; background: #eadfca; }
.level { display: block; height: 100%; border-radius: 3px; background: #3f9468; }
.over { background: #cf4a34; }
.limit { position: absolute; top: -3px; width: 2px; height: 12px; background: var(--ink); }
