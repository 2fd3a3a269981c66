/* The table's own least width, which it sets inline, suits columns of words and not of digits. */
.notebook :global(table) { width: 100%; min-width: 0 !important; table-layout: fixed }

.notebook :global(th),
.notebook :global(td) {
  height: 2.6rem;
  padding: 0;
  background: var(--background);
  vertical-align: middle;
  text-align: center;
  font-size: 0.75rem;
}

.notebook :global(th:last-child) { width: 5.2rem }
.notebook p { font-size: 0.875rem }

.pose {
  width: 2.1rem;
  height: 2.1rem;
  border: 1px solid var(--input);
  border-radius: 50%;
  color: var(--foreground);
  font-size: 0.95rem;
  font-weight: 700;
  text-align: center;
}

.pose:hover { background: var(--accent) }
.pose[aria-pressed="true"] { background: var(--foreground); color: var(--background) }

.sign { display: inline-grid; font-size: 1.4rem; vertical-align: middle }
.sign.rising { rotate: -58deg }
.sign.falling { rotate: 58deg }

/* A count looks like its badge on the bird. */
.count {
  display: inline-grid;
  place-items: center;
  width: 1.75rem;
  height: 1.75rem;
  border: 1.5px solid transparent;
  border-radius: 50%;
  color: var(--row);
  font-size: 1rem;
  font-weight: 700;
}

.count.open.present { background: var(--row); color: var(--background) }
.count.met { border-color: var(--row); opacity: 0.6 }
.count.broken { border-color: white; background: #d81e36; color: white }
.count.unseen { color: var(--muted-foreground); font-weight: 400 }

.held { display: inline-flex; gap: 2px; vertical-align: middle }

.held b {
  width: 1.1rem;
  border-radius: 50% / 38% 38% 62% 62%;
  background: hsl(var(--hue) 85% 28%);
  color: white;
  font-size: 0.8rem;
  line-height: 1.45rem;
}
