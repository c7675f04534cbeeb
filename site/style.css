@import "stet/look";

@palette { color: #a83a2a; gray: warm }

:root {
  --font-heading: "Iowan Old Style", "Palatino Linotype", Palatino, Georgia, serif;
  --paper: #faf3e6;
  --ink: #33241d;
  --gutter: clamp(0.8rem, 2vw, 1.5rem);
}

body { margin: 0; background: var(--paper); }

main {
  display: flex;
  flex-direction: column;
  min-height: 100dvh;
  color: var(--ink);
  background: var(--paper);
}

/* layout.stet has this 24rem too. */
.scene { display: grid; grid-template-rows: 1fr auto; flex: 1 0 min(24rem, 100svh - 6rem); }

/* Its least height comes from layout.stet, since the camera has to know it. */
.picture { position: relative; display: flex; flex-direction: column; container-type: size; }
.picture > svg { position: absolute; inset: 0; width: 100%; height: 100%; }

.picture > header { z-index: 1; padding: 1rem var(--gutter) 0.2rem; pointer-events: none; }

/* Close up, the towers and cables rise into a mist, and are gone before they reach the hint. */
.close-up > header {
  margin-bottom: -2.3rem;
  padding-bottom: 2.5rem;
  background: linear-gradient(#d3e6e2 calc(100% - 2.1rem), #d3e6e200);
}
.scene h1 { margin: 0; font-size: clamp(1.4rem, 2.5vw, 2.4rem); line-height: 1.15; }
.scene header p { margin: 0.2rem 0 0; }

/* With no room above the left tower, the title goes between the two. */
.low-sky > header { display: grid; justify-items: center; text-align: center; }

/* The legend and the counts have a strip under the picture, where they can't hide the deck. Its row
   has room for two lines, so that a count that grows doesn't move the picture. */
.scene > footer {
  display: grid;
  grid-template-columns: 1fr auto 1fr;
  align-items: center;
  gap: 0.15rem 0.5rem;
  padding: 0.2rem var(--gutter);
  color: var(--paper);
  background: var(--ink);
}
.scene footer p { margin: 0; font-size: 0.8rem; line-height: 0.875rem; }
.counts { display: flex; flex-wrap: wrap; align-content: center; gap: 0 0.7rem; min-height: 1.75rem; white-space: nowrap; }
.scene footer button, .invitation { grid-column: -2; justify-self: end; text-align: end; }

/* The strip has two rows here. footing.css and layout.stet go by the same width. */
@media (width < 44rem) {
  .scene > footer { grid-template-columns: 1fr auto; }
}

.panel { display: grid; gap: 0.75rem; padding: 0.8rem var(--gutter) 1rem; }

@media (height < 28rem) {
  .picture > header { padding-top: 0.3rem; }
  .scene h1 { font-size: 1.15rem; }
  .scene header p { margin: 0; font-size: 0.75rem; }
  .panel { gap: 0.5rem; padding-top: 0.4rem; }
}

.toasts { --toasts-inset: 4rem 1rem auto auto; }

.coat-pema { --fur: #7b4f35; --mane: #5a3725; --face: #94654a; --blanket: #c93d30; }
.coat-momo { --fur: #cb9254; --mane: #a56c38; --face: #dfae74; --blanket: #22867a; }
.coat-norbu { --fur: #52484f; --mane: #332c32; --face: #7a6f76; --blanket: #d9861c; }
.coat-dolma { --fur: #efe3cf; --mane: #b9a487; --face: #d9c7aa; --blanket: #3564b3; }
.coat-tashi { --fur: #7c7879; --mane: #555154; --face: #a9a3a0; --blanket: #94397c; }
