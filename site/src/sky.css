.sky {
  position: relative;
  isolation: isolate;
  overflow: hidden;
  padding: clamp(1.25rem, 4vw, 2.5rem);
  border-radius: calc(var(--radius) * 2);
  color: #f3f4ff;
  --muted-foreground: #c3c8ec;
  background:
    radial-gradient(90% 70% at 15% 125%, #5b4a9a99, transparent),
    linear-gradient(#090d24, #1a2150);
}

svg { position: absolute; z-index: -1; fill: white }
/* The stars fade out behind the words, where they'd look like punctuation. */
.faint { inset: 0; width: 100%; height: 100%; mask-image: var(--stars, linear-gradient(to right, #0003 45%, black 70%)) }
.cross { top: 1rem; right: 2rem; height: var(--cross-height, 7rem); filter: drop-shadow(0 0 4px #b9c6ff) }

.sky :global(button:not(.primary)), .sky :global(.badge) { color: inherit; background: #ffffff24 }
.sky :global(button:not(.primary):hover) { background: #ffffff3d }

/* On a phone, the bright stars would be behind the words. */
@media (width < 60rem) { .cross { display: none } }
@media (width >= 60rem) { .sky :global(hgroup) { margin-inline-end: 14rem } }
