.whereabouts {
  display: inline-block;
  margin-top: 0.2rem;
  padding: 0 0.7rem;
  border-radius: 1rem;
  color: var(--paper);
  background: var(--ink);
  font-size: 0.8rem;
  font-weight: 600;
}
