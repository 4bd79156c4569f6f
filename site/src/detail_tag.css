.detail-icon { display: inline-grid; flex: none; place-items: center; width: 1.15em; height: 1.15em }
.detail-icon :global(svg) { width: 100%; height: 100% }

.swatch { width: .9em; height: .9em; border-radius: 50%; box-shadow: inset 0 0 0 1px #0005 }
.swatch-white { background: #fffbe8 }
.swatch-green { background: #35c778 }
.swatch-blue { background: #4aa8ff }
.swatch-orange { background: #f4663a }

.tag {
  display: inline-flex;
  align-items: center;
  gap: .4em;
  padding: .15em .7em .15em .5em;
  border: 1px solid transparent;
  border-radius: 1em;
  font-size: .875rem;
  font-weight: 500;
  vertical-align: middle;
  white-space: nowrap;
  color: var(--foreground);
}
.tag.independent { background: color-mix(in srgb, var(--independent) 14%, transparent) }
.tag.heard { border: 1px dotted var(--heard); background: color-mix(in srgb, var(--heard) 10%, transparent) }
.tag.later { border: 1px dashed var(--later); background: none }

.choice { display: flex; align-items: center; gap: .6rem; padding: .55rem .65rem; border: 1px solid var(--border); border-radius: var(--radius); cursor: pointer }
.choice:hover { border-color: var(--indigo) }
.choice:has(:checked) { border-color: var(--indigo); background: color-mix(in srgb, var(--indigo) 10%, transparent) }
.choice b { display: flex; align-items: center; gap: .4rem; font-weight: 500 }
.choice small { display: block; font-size: .8rem; font-weight: 400; color: var(--muted-foreground) }
