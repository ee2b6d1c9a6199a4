@import "stet/look";
@palette { color: #5aa9ff; gray: cool }

:root { --font-size: 14px; }
html, body { height: 100%; margin: 0; overflow: hidden; background: #070b1a; }
main { display: flex; height: 100dvh; }

main.dark {
  --background: #0a0f22;
  --card: #0a0f22;
  --popover: #111833;
  --muted: #182040;
  --secondary: #182040;
  --accent: #1e2950;
  --border: #1f2949;
  --muted-foreground: #97a3c7;
}

.stage { position: relative; flex: 1; min-width: 0; min-height: 0; overflow: hidden; }
.stage canvas { position: absolute; width: 100%; height: 100%; touch-action: none; }
.stage canvas.over-something { cursor: pointer; }
.stage .alert { position: absolute; top: 45%; left: 50%; translate: -50%; }

/* It only shows while it has the focus, and the pointer goes straight through it. */
.crosshair {
  position: absolute;
  top: 50%;
  left: 50%;
  z-index: 1;
  width: 24px;
  height: 24px;
  translate: -50% -50%;
  border-radius: 50%;
  outline: 2px solid white;
  outline-offset: 0;
  background: radial-gradient(white 2px, transparent 3px);
  pointer-events: none;
}
.crosshair:not(:focus) { opacity: 0; }
.crosshair span {
  position: absolute;
  top: 4rem;
  left: 50%;
  width: 16rem;
  translate: -50%;
  padding: 0.2rem 0.4rem;
  border-radius: var(--radius);
  background: #070b1acc;
  font-size: 0.8rem;
  text-align: center;
}

.labels { position: absolute; inset: 0; overflow: clip; pointer-events: none; }
.labels button {
  position: absolute;
  min-height: 0;
  padding: 0.1rem 0.2rem;
  border: 0;
  background: none;
  box-shadow: none;
  font-size: 0.72rem;
  font-variant-numeric: tabular-nums;
  white-space: nowrap;
  color: #c5cff0;
  transition: opacity 600ms;
}
.labels .count { padding-block: 0; line-height: 1.2; background: #070b1acc; }
.labels .town { font-size: 0.66rem; font-weight: 700; color: #070b1a; }
.labels .idle:not(:focus), .crowded button:not(:focus) { opacity: 0; }

.toolbar {
  position: absolute;
  inset: auto 0 0;
  display: flex;
  flex-wrap: wrap;
  gap: 0.5rem 1rem;
  align-items: center;
  padding: 0.8rem 1rem;
  pointer-events: none;
}
.hints { display: grid; flex-basis: 100%; align-items: end; }
.hints p { grid-area: 1 / 1; margin: 0; color: #b9c4e6; }
.hints .unseen { visibility: hidden; }
.hints span {
  padding: 0.2rem 0.4rem;
  border-radius: var(--radius);
  background: #070b1acc;
  box-decoration-break: clone;
}
.toolbar .segmented { pointer-events: auto; }

aside {
  display: flex;
  flex-direction: column;
  gap: 1.2rem;
  width: 340px;
  padding: 1.2rem;
  overflow-y: auto;
  background: #0a0f22;
  border-left: 1px solid #1c2542;
  font-variant-numeric: tabular-nums;
}
h1 { margin: 0; font: italic 400 1.35rem/1.2 Georgia, serif; }
h2 {
  margin: 0 0 0.4rem;
  font-size: 0.72rem;
  font-weight: 600;
  letter-spacing: 0.08em;
  text-transform: uppercase;
  color: var(--muted-foreground);
}
[role=tablist] { gap: 0; justify-content: space-between; }
[role=tab] { padding-inline: 0.15rem; font-size: 0.8rem; }
.lesson { min-height: 4.5em; margin: 0.7rem 0 0; }

aside :is(thead, tr, th, td) { background: none !important; }
aside :is(th, td) {
  height: auto;
  padding: 0.25rem 0.2rem;
  font-size: 0.82rem;
  white-space: nowrap;
}
/* The figures are set to the right, and would be cut short by padding on their left. */
aside :is(th, td).numeric { padding-left: 0; }
.share { display: flex; align-items: center; width: 7rem; }
.share .name { width: 3.2rem; }
.share .outline {
  width: 2rem;
  height: 0.6rem;
  outline: 1px solid color-mix(in srgb, currentcolor, white);
  outline-offset: -1px;
}
.share .fill {
  display: block;
  height: 100%;
  background: color-mix(in srgb, currentcolor 70%, transparent);
  transition: width 250ms linear;
}

.sawtooth {
  display: block;
  width: 100%;
  border-bottom: 1px solid #2a3558;
  fill: none;
  stroke-linejoin: round;
}
.sawtooth .own { stroke: currentcolor; stroke-width: 1.8; }
.sawtooth .average { stroke: var(--muted-foreground); stroke-dasharray: 2 3; }
.caption { display: flex; justify-content: space-between; margin: 0.3rem 0 0; font-size: 0.75rem; }

.inspector { padding: 0.6rem 0.8rem; border-radius: var(--radius); background: var(--popover); }
.inspector header { display: flex; justify-content: space-between; align-items: baseline; }
.inspector label { gap: 0; font-size: 0.82rem; font-weight: 400; }
.inspector .size { font-size: 0.82rem; }
.inspector table { margin-top: 0.4rem; }
.inspector .segmented { display: flex; margin-top: 0.3rem; }
.inspector .segmented button { flex: 1; padding-inline: 0.3rem; font-size: 0.82rem; }

.legend { margin-top: auto; font-size: 0.8rem; color: var(--muted-foreground); }
.legend p { display: flex; gap: 0.6rem; margin: 0 0 0.35rem; }
.legend svg { flex: none; margin-top: 0.15rem; }

.ledger { display: flex; justify-content: space-between; margin: 0; }
.ledger dt { font-size: 0.75rem; font-weight: 400; color: var(--muted-foreground); }
.ledger dd { margin: 0; }
.sparks { color: #ffb238; }

@media (max-width: 760px) {
  main { flex-direction: column; }
  .inspector { order: -1; }
  aside { width: auto; height: 40%; border-left: 0; border-top: 1px solid #1c2542; }
}
