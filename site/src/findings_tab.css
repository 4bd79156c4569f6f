.group { display: grid; gap: .75rem 2.5rem; padding-top: 1.5rem; border-top: 1px solid var(--border) }
hgroup p { font-size: .9rem }
.none { margin: 0; align-self: center }

ul { display: grid; gap: .15rem; align-content: start; margin: 0; padding: 0; list-style: none }
li { position: relative; display: flex; flex-wrap: wrap; align-items: center; justify-content: space-between; gap: .35rem 1rem; margin: 0; padding: .5rem .6rem .7rem; border-radius: var(--radius) }
.name { display: flex; align-items: center; gap: .5rem; font-size: 1.05rem; font-weight: 600; color: inherit; text-decoration: none }
.name::after { content: ""; position: absolute; inset: 0 }
.name > :global(svg) { margin-inline-start: -.25rem; color: var(--muted-foreground) }
li:hover { background: color-mix(in srgb, var(--indigo) 7%, transparent) }
.counts { display: flex; flex-wrap: wrap; align-items: center; gap: .25rem 1rem; font-size: .875rem; font-variant-numeric: tabular-nums }

.bar { display: flex; width: 100%; height: .8rem; overflow: hidden; border-radius: .25rem; background: var(--muted) }
.bar .share { height: 100%; margin: 0; border-radius: 0; box-shadow: none; transition: width .4s }
.unreported { max-width: none; padding-top: 1.25rem; border-top: 1px solid var(--border) }

@media print, (forced-colors: active) { .bar { outline: 1px solid CanvasText; outline-offset: -1px } }
@media (width >= 56rem) { .group { grid-template-columns: 17rem 1fr } }
