.title { display: flex; justify-content: space-between; align-items: center; }
.title h2 { margin: 0; font: 700 1.6rem var(--font-heading); }

.sights {
  display: grid;
  grid-template-columns: repeat(auto-fit, minmax(11rem, 1fr));
  gap: 0.5rem;
  margin: 1rem 0;
  padding: 0;
}
.sights li { display: flex; align-items: center; gap: 0.6rem; margin: 0; padding: 0.5rem 0.7rem; border-radius: 0.6rem; background: var(--paper); }
.sights li.seen { color: #24603f; background: #e3f1e0; }
.sights small { display: block; }
