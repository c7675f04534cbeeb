@import "stet/look";

@palette { color: #a83a2a; gray: warm }

:root {
  --font-heading: "Iowan Old Style", "Palatino Linotype", Palatino, Georgia, serif;
  --paper: #faf3e6;
  --ink: #33241d;
}

body { margin: 0; background: var(--paper); }

main {
  display: flex;
  flex-direction: column;
  min-height: 100dvh;
  color: var(--ink);
  background: var(--paper);
}

.scene { position: relative; flex: 1; min-height: max(24rem, 34vw); }
.scene > svg { position: absolute; inset: 0; width: 100%; height: 100%; }

.scene > header {
  position: absolute;
  z-index: 1;
  inset: 1rem 1.5rem auto;
  pointer-events: none;
}
.scene h1 { margin: 0; font-size: clamp(1.4rem, 2.5vw, 2.4rem); line-height: 1.15; }
