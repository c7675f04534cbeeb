.controls, .group { display: flex; flex-wrap: wrap; align-items: center; gap: 0.5rem; }
.controls { justify-content: space-between; gap: 0.75rem 1.5rem; }

.cables { flex: 1 1 19rem; flex-wrap: nowrap; justify-content: center; gap: 1.25rem; }
.winch { flex: 0 1 13rem; gap: 0; font-size: 0.85rem; }
/* If these words wrapped, a Mend would change the picture's height. */
.winch span { display: flex; justify-content: space-between; align-items: baseline; white-space: nowrap; }
.winch input { width: 100%; min-width: 0; }

.group :global(button[aria-pressed="true"]) { color: var(--paper); background: var(--ink); }

/* On a phone the four buttons share one row, even when Pause has become Resume. */
@media (width < 28rem) {
  .actions { flex: 1 0 100%; gap: 0.25rem; }
  .actions button { flex: 1 1 auto; gap: 0.2rem; padding-inline: 0.15rem; }
}
@media (width < 22rem) {
  .actions :global(svg) { display: none; }
  .cables { gap: 0.75rem; }
  .winch small { font-size: 0.75rem; }
}
