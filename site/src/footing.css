.tint { opacity: 0.8; }

.options circle { fill: #fffcf5; stroke: var(--blanket); stroke-width: 3; }
.options .chosen { fill: var(--blanket); }

.legend { display: flex; flex-wrap: wrap; align-items: center; gap: 0 0.5rem; }
.scale {
  width: 3rem;
  height: 0.5rem;
  border-radius: 1rem;
  background: linear-gradient(90deg, hsl(144 68% 50%), hsl(72 68% 50%), hsl(0 68% 50%));
}
.key { width: 0.7rem; height: 0.7rem; margin-left: 0.4rem; border: 2px solid #d9861c; border-radius: 50%; background: #fffcf5; }
.key.filled { background: #d9861c; }

/* The legend is the strip's first row here. style.css and layout.stet go by the same width. */
@media (width < 44rem) {
  .legend { grid-area: 1 / 1 / auto / -1; justify-content: center; min-height: 1.1rem; }
}
@media (width < 22rem) {
  .legend { gap: 0 0.3rem; }
  .scale { width: 2rem; }
}
