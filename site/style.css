@import "stet/look";
@palette { color: #3d84ff; gray: warm }

:root {
  --font-size: 14px;
  --font-heading: "Iowan Old Style", "Palatino Linotype", Palatino, Georgia, serif;
  --edge: 14px;
}

html, body { height: 100%; overflow: hidden; background: #10140d; }
main { color: #f3ecdc; background: none; }
canvas { position: fixed; inset: 0; width: 100%; height: 100%; max-width: none; touch-action: none; cursor: pointer; }
canvas:focus-visible { outline-offset: -3px; }

.masthead { position: fixed; top: var(--edge); left: var(--edge); }
h1 { margin: 0; font-size: 1.5rem; font-weight: 500; }
h1 em { color: #7fb0ff; }

.corner { position: fixed; right: var(--edge); bottom: var(--edge); width: 260px; }
