.progress { display: grid; gap: 0.4rem }
.progress progress { width: 100%; height: 0.3rem }
.progress p { font-size: 0.875rem }
.progress p:not(.danger) { color: var(--muted-foreground) }

.tilts { display: grid; grid-template-columns: repeat(5, 1fr); gap: 0.4rem }

.tilts button {
  display: grid;
  place-items: center;
  height: 4.25rem;
  border: 2px solid transparent;
  border-radius: var(--radius);
  background: var(--muted);
  touch-action: manipulation;
}

.tilts button:hover { background: var(--accent) }
.tilts.noting button { border: 2px dashed var(--muted-foreground) }
.tilts button[aria-pressed="true"] { border: 2px solid white }
.tilts button > * { grid-area: 1 / 1 }

.tilts b {
  z-index: 1;
  width: 1.4rem;
  border-radius: 50%;
  background: rgb(0 0 0 / 0.5);
  color: white;
  line-height: 1.4rem;
  text-align: center;
}

.vane {
  width: 2.4rem;
  height: 3.1rem;
  border: 1px solid hsl(var(--hue) 50% 40%);
  border-radius: 50% 50% 50% 50% / 38% 38% 62% 62%;
  background: #08080c;
}

.flashing .vane {
  background: linear-gradient(hsl(var(--hue) 90% 10%), hsl(var(--hue) 96% 48%) 55%, hsl(var(--hue) 96% 70%) 85%);
  box-shadow: 0 0 0.8rem hsl(var(--hue) 100% 55% / 0.5);
}

.verdicts { display: flex; align-items: center; gap: 0.4rem }
.verdicts button { flex: none; width: 4.25rem; height: 2.75rem; padding: 0; border: 1px solid var(--input); touch-action: manipulation }
.verdicts .flashes { background: linear-gradient(#b9cfd0, #fffdf2); color: #14201f }
.verdicts .black { background: #182242; color: var(--foreground) }
.verdicts button:enabled:hover { border-color: white; box-shadow: 0 0 0 1px white }
.tally { margin: 0 0 0 0.25rem; font-size: 0.875rem; line-height: 1.25 }
.tally span { white-space: nowrap }

.tools { display: grid; grid-auto-flow: column; grid-auto-columns: 1fr; gap: 0.4rem }
.tools button { flex-direction: column; gap: 0.15rem; height: auto; padding: 0.45rem 0; font-size: 0.8rem }

.hint { padding: 0.75rem 0.9rem; border-inline-start: 3px solid var(--primary); border-radius: 4px; background: var(--card) }
.hint p { font-size: 0.9rem }

/* On a phone, the warning comes straight after the bird, and a hint takes the place of the tilts. */
@media (max-width: 52rem) and (orientation: portrait) {
  .progress { order: -2; gap: 0.2rem; margin-bottom: -0.6rem }
  .progress p { font-size: 0.8rem }
  .hint { order: -1; align-content: space-between; min-height: 8rem; gap: 0.35rem; padding: 0.45rem 0.6rem }
  .hint > * { margin: 0 }
  .hint p { font-size: 0.85rem; line-height: 1.35 }
  .pad:has(~ .hint) > :not(.tools, #selection) { display: none }

  /* Flashes and Black share a line with the heading, or with the tally in its place. */
  .pad { grid-template-columns: 8.2rem minmax(0, 1fr); align-items: center; gap: 0.25rem 0 }
  .pad h2 { grid-area: 1 / 2; margin: 0 0 0 0.35rem; font-size: 0.85rem; line-height: 1.25 }
  .pad.has-row h2 { display: none }
  .verdicts { grid-area: 1 / 1 / auto / -1 }
  .verdicts button { width: 3.9rem; height: 2.375rem; min-height: 0; font-size: 0.8rem }
  .tally { margin: 0; font-size: 0.8rem }
  .tilts, .tools { grid-column: 1 / -1 }
  .tilts button { height: 2.75rem }
  .vane { width: 1.9rem; height: 2.3rem }
  .tools button { padding: 0.3rem 0 }
}
