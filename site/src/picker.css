.bird-name, .choice { display: flex; align-items: center; gap: 0.7rem; width: 100%; text-align: start }
.bird-name { flex: none; height: auto; padding: 0.55rem 0.75rem; border-color: var(--border); background: var(--card) }
.bird-name:hover, .choice:hover { background: var(--accent) }

.name { flex: 1; min-width: 0; white-space: normal }
.name small { color: var(--muted-foreground); white-space: nowrap }

h3 { font-size: 1rem; font-weight: 500 }

.choices { display: grid; gap: 0.3rem; margin: 0.75rem 0 }
.choice { padding: 0.6rem 0.75rem; border: 1px solid transparent; border-radius: var(--radius) }
.choice[aria-current] { border-color: var(--input) }
.choice small { display: block; white-space: normal }

.zeros { padding: 0.25rem 0.75rem 0.75rem; border-bottom: 1px solid var(--border) }

/* Five small feathers, with three above and two below. */
.swatch { display: flex; flex: none; flex-wrap: wrap; justify-content: center; width: 2.25rem }

.swatch i {
  width: 0.75rem;
  height: 0.95rem;
  margin-block: -0.08rem;
  border-radius: 50% / 38% 38% 62% 62%;
  background: linear-gradient(hsl(var(--hue) 90% 25%), hsl(var(--hue) 96% 62%));
}

/* On a phone, the tilts need the place that's nearest to the bird. */
@media (max-width: 52rem) and (orientation: portrait) {
  .bird-name { order: 1 }
}
