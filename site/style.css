@import "stet/look";
@palette { color: #5aa9ff; gray: cool }

:root { --font-size: 14px; }
html, body { height: 100%; margin: 0; overflow: hidden; background: #070b1a; }
main { display: flex; height: 100dvh; }

.stage { position: relative; flex: 1; min-width: 0; min-height: 0; overflow: hidden; }
.stage canvas { position: absolute; width: 100%; height: 100%; touch-action: none; }
.stage .alert { position: absolute; top: 45%; left: 50%; translate: -50%; }

.toolbar { position: absolute; inset: auto 0 0; display: flex; flex-wrap: wrap; gap: 0.5rem 1rem; align-items: center; padding: 0.8rem 1rem; pointer-events: none; }
.toolbar .segmented { pointer-events: auto; }
