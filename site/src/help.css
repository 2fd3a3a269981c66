.help { display: grid; gap: 0.7rem; margin-bottom: 1rem; line-height: 1.5 }
.help > *, .lineup { margin: 0 }
.help h2 { outline: none }
.help h3 { margin-top: 0.4rem; font-size: 1rem }

.rules { display: grid; gap: 0.55rem; margin: 0; padding-inline-start: 1.2rem; line-height: 1.5 }
.rules li { margin: 0 }
.rules li::marker { color: var(--muted-foreground) }
.rules b { color: var(--primary-text) }

.example { display: grid; gap: 0.4rem }

.lineup { display: flex; align-items: center; justify-content: center; gap: 0.45rem }
.lineup span { width: 3.6rem; color: var(--muted-foreground) }

.lineup b {
  width: 2.1rem;
  border: 1px solid hsl(var(--hue) 50% 40%);
  border-radius: 50% / 38% 38% 62% 62%;
  background: #08080c;
  color: white;
  line-height: 2.6rem;
  text-align: center;
  text-shadow: 0 0 4px black, 0 0 2px black;
}

.lineup b.flashing {
  background: linear-gradient(hsl(var(--hue) 90% 10%), hsl(var(--hue) 96% 42%) 60%, hsl(var(--hue) 96% 66%));
  box-shadow: 0 0 0.8rem hsl(var(--hue) 100% 55% / 0.45);
}
