.sky {
  position: relative;
  isolation: isolate;
  overflow: hidden;
  padding: clamp(1.25rem, 4vw, 2.5rem);
  border-radius: calc(var(--radius) * 2);
  color: #f3f4ff;
  background:
    radial-gradient(90% 70% at 15% 125%, #5b4a9a99, transparent),
    linear-gradient(#090d24, #1a2150);
}

svg { position: absolute; inset: 0; z-index: -1; width: 100%; height: 100%; fill: white }
.bright { filter: drop-shadow(0 0 3px #b9c6ff) }

/* On a phone, the bright stars would be behind the words. */
@media (width < 50rem) { .bright { display: none } }
