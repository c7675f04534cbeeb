@import "stet/look";

@palette { color: #a83a2a; gray: warm }

:root {
  --font-heading: "Iowan Old Style", "Palatino Linotype", Palatino, Georgia, serif;
  --paper: #faf3e6;
  --ink: #33241d;
  --gutter: clamp(0.8rem, 2vw, 1.5rem);
}

body { margin: 0; background: var(--paper); }

main {
  display: flex;
  flex-direction: column;
  min-height: 100dvh;
  color: var(--ink);
  background: var(--paper);
}

.scene { position: relative; display: grid; grid-template-rows: 1fr auto; flex: 1 0 24rem; }

/* Only a phone's picture gives up height to the strip under it. The last height leaves room for the
   title above the left tower. */
.picture {
  position: relative;
  display: flex;
  flex-direction: column;
  min-height: max(clamp(20.5rem, 84vw, 24rem), 34vw, 25vw + 10.5rem);
  container-type: size;
}
.picture > svg { position: absolute; inset: 0; width: 100%; height: 100%; }

.picture > header { z-index: 1; padding: 1rem var(--gutter) 0.2rem; pointer-events: none; }

/* Close up, the towers and cables rise into a mist, and are gone before they reach the hint. */
.close-up > header {
  margin-bottom: -2.3rem;
  padding-bottom: 2.5rem;
  background: linear-gradient(#d3e6e2 calc(100% - 2.1rem), #d3e6e200);
}
.scene h1 { margin: 0; font-size: clamp(1.4rem, 2.5vw, 2.4rem); line-height: 1.15; }
.scene header p { margin: 0.2rem 0 0; }

.scene > footer {
  position: absolute;
  inset: auto var(--gutter) 0.7rem;
  display: flex;
  justify-content: space-between;
  align-items: end;
  flex-wrap: wrap;
  gap: 0.3rem;
  pointer-events: none;
}
.counts { display: flex; flex-wrap: wrap; gap: 0.3rem; }
.scene footer button { pointer-events: auto; }
.scene footer p {
  margin: 0;
  padding: 0.2rem 0.7rem;
  border-radius: 1rem;
  color: var(--paper);
  background: #33241dcc;
  font-size: 0.8rem;
}

/* A phone's picture has no room for these below a slack deck, so they get a strip under it. */
@media (width < 44rem) {
  .scene > footer {
    position: static;
    display: grid;
    grid-template-columns: 1fr auto;
    align-items: center;
    gap: 0.15rem 0.5rem;
    padding: 0.2rem var(--gutter);
    background: var(--ink);
  }
  .scene footer p { padding: 0; background: none; }
  .counts { gap: 0 0.7rem; }
}

.panel { display: grid; gap: 0.75rem; padding: 0.8rem var(--gutter) 1rem; }

.toasts { --toasts-inset: 4rem 1rem auto auto; }

.coat-pema { --fur: #7b4f35; --mane: #5a3725; --face: #94654a; --blanket: #c93d30; }
.coat-momo { --fur: #cb9254; --mane: #a56c38; --face: #dfae74; --blanket: #22867a; }
.coat-norbu { --fur: #52484f; --mane: #332c32; --face: #7a6f76; --blanket: #d9861c; }
.coat-dolma { --fur: #efe3cf; --mane: #b9a487; --face: #d9c7aa; --blanket: #3564b3; }
.coat-tashi { --fur: #7c7879; --mane: #555154; --face: #a9a3a0; --blanket: #94397c; }
