@import "stet/look";

@palette { color: #c4501b; gray: warm }

:root {
  --radius: 12px;
  --font-sans: ui-rounded, "Nunito", "Segoe UI", system-ui, sans-serif;
  --font-heading: "Iowan Old Style", Georgia, serif;

  /* The canvas paints its leaves and grass in this color too. */
  --shade: #1f3d2b;
  --cream: #fff8e7;
  --ink: #3a2a1e;
}

body { background: var(--shade) }

main {
  display: grid;
  grid-template: auto minmax(230px, 1fr) auto / minmax(0, 1fr);
  min-height: 100dvh;
  background: var(--shade);
  color: var(--cream);
}

main > header {
  display: flex;
  align-items: center;
  gap: 4px 12px;
  padding: 8px 16px 4px;
}

h1 { margin: 0; font-size: clamp(1.1rem, 4.6vw, 1.6rem); white-space: nowrap }

.stage { position: relative }
canvas { position: absolute; inset: 0; width: 100%; height: 100% }
