@import "stet/look";

@palette { color: #f2b84b; gray: neutral }

:root {
  --radius: 10px;
  --font-heading: "Iowan Old Style", "Palatino Linotype", Palatino, Georgia, "Liberation Serif", serif;
}

html { background: #0a191c }

.dark {
  --background: #0a191c;
  --card: #11262a;
  --popover: #11262a;
  --muted: #173135;
  --accent: #1c3a3f;
  --secondary: #1c3a3f;
  --input: #5f8286;
  --border: #244348;
  --foreground: #f3efe2;
  --muted-foreground: #a3b9b6;
}

/* The bird fills the window, with a column of controls beside it. */
main {
  display: grid;
  grid-template: "stage header" auto "stage aside" minmax(0, 1fr) / minmax(0, 1fr) min(25rem, 50%);
  height: 100dvh;
  background: var(--background);
}

main > header {
  grid-area: header;
  display: flex;
  align-items: center;
  justify-content: space-between;
  gap: 0.5rem;
  padding: 1.25rem 1.5rem 0;
}

h1 { margin: 0; font-size: 1.45rem; font-weight: 500; font-style: italic; line-height: 1.15 }

canvas {
  grid-area: stage;
  width: 100%;
  height: 100%;
  min-height: 0;
  background: #0a2226;
  touch-action: pan-y pinch-zoom;
  -webkit-tap-highlight-color: transparent;
}

canvas.pointing { cursor: pointer }

.caption {
  grid-area: stage;
  place-self: start;
  max-width: min(11rem, 19%);
  margin: 1.1rem 1.4rem;
  color: #d5e8df;
  font: italic 1.1rem / 1.25 var(--font-heading);
  pointer-events: none;
}

aside {
  grid-area: aside;
  display: flex;
  flex-direction: column;
  gap: 1.1rem;
  padding: 1rem 1.5rem 1.25rem;
  overflow-y: auto;
}

aside section { display: grid; gap: 0.5rem }

aside h2 { font-size: 1.1rem; font-weight: 500 }

/* On a phone the controls go under the bird, and the page scrolls. */
@media (max-width: 52rem) and (orientation: portrait) {
  main {
    grid-template: "header" 2.75rem "stage" min(140vw, 100svh - 13.6rem) "aside" auto / minmax(0, 1fr);
    align-content: start;
    height: auto;
    min-height: 100dvh;
  }

  main > header { padding: 0 0.5rem 0 1rem }
  h1 { font-size: 1.15rem }
  aside { gap: 0.8rem; padding: 0.4rem 0.75rem 1.5rem; overflow: visible }

  /* The vine fills the top corners, so a caption goes beside the head, or else beside the tail. */
  .caption { position: relative; top: 35%; margin: 0 0.6rem; font-size: 0.8rem }
  .caption.on-show { top: -0.5rem; align-self: end; max-width: 26% }

  /* A notice covers the title, and not the buttons. */
  .toasts { --toasts-inset: 0 0 auto 0; width: auto; gap: 0.2rem; padding: 0.15rem 0.4rem }
  .toast { padding-block: 0.2rem; font-size: 0.8rem; line-height: 1.2 }
}
