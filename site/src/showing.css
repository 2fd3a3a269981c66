.welcome { gap: 1.5rem; margin-block: auto; padding-bottom: 2rem }
.finished { gap: 0.75rem; margin-block: auto; padding-bottom: 2rem; text-align: center }
.finished h2 { outline: none; color: var(--primary-text); font: italic 500 1.75rem / 1.2 var(--font-heading) }
.finished .lead { margin-bottom: 0.5rem; color: var(--muted-foreground) }
.finished :global(.lineup) { margin-bottom: 1rem }

.lead { font: 1.15rem / 1.45 var(--font-heading) }
.large { height: auto; min-height: 2.9rem; font-size: 1rem; white-space: normal }

/* On a phone, the way in comes straight after the bird. */
@media (max-width: 52rem) and (orientation: portrait) {
  .welcome .large { order: -1 }
}
