figure { --names: clamp(5rem, 25vw, 10rem); display: grid; gap: .5rem; margin-block: 1.5rem 2rem }
figcaption { display: flex; flex-wrap: wrap; gap: .25rem 1.25rem; margin: 0 0 .75rem; font-size: .85rem }
.key.reading { height: 2px; vertical-align: middle; background: var(--muted-foreground) }

.plot { position: relative; display: grid; gap: .3rem; padding: 1rem 0 .5rem }
.lane { display: grid; grid-template-columns: var(--names) 1fr; align-items: center }
.who { padding-inline-end: .75rem; font-size: .875rem }
.track { position: relative; height: 1rem }
.track .key { position: absolute; right: 0; width: auto; margin: 0 }
.track .reading { top: calc(50% - 1px) }
.track .report { top: 0; height: 100%; border-radius: .5rem 0 0 .5rem }
.track .report:is(.heard, .later) { background-color: var(--card) }

.marks { position: absolute; inset: 0 0 0 var(--names); border-bottom: 1px solid var(--border) }
.mark { position: absolute; inset-block: 0; border-left: 1px dotted var(--foreground) }

/* The earliest mentions matter most, and a line for every one would hide the bars. */
.mark:nth-child(n + 6) { border-color: transparent }
.mark::before { content: ""; position: absolute; left: -5px; width: 9px; height: 9px; border-radius: 50%; background: var(--foreground) }

.axis { display: flex; justify-content: space-between; gap: 1rem; padding-inline-start: var(--names); font-size: .8rem; color: var(--muted-foreground) }
.axis :last-child { margin-inline-end: 8%; text-align: end }
