.threads { display: grid; gap: .75rem; padding: 0; list-style: none }
.threads li { position: relative; display: grid; grid-template-columns: auto minmax(0, 1fr); align-items: center; gap: .5rem 1.25rem; margin: 0 }
.threads li:hover { border-color: var(--indigo) }
.threads h2, .threads p { margin: 0 }
.threads a { color: inherit; text-decoration: none }
.threads a::after { content: ""; position: absolute; inset: 0 }

.day { display: grid; place-content: center; width: 3.5rem; height: 3.5rem; border-radius: var(--radius); font-size: .75rem; line-height: 1.15; text-align: center; text-transform: uppercase; color: #c3c8ec; background: #1a2150 }
.day b { font: 600 1.4rem/1.1 var(--font-heading); color: white }

.summary { display: grid; grid-column: 2 }
.sealed { display: flex; align-items: center; gap: .4rem; font-weight: 600; color: var(--indigo) }

@media (width >= 48rem) {
  .threads li { grid-template-columns: auto minmax(0, 1fr) auto }
  .summary { grid-column: 3; text-align: end }
}
