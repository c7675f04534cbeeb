.wing { transform-origin: 6px -11px; }

@media (prefers-reduced-motion: no-preference) {
  .flapping { animation: flap 0.12s infinite alternate; }
}

@keyframes flap {
  to { transform: rotate(80deg) scale(1.3); }
}
