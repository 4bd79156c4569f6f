.account { display: grid; gap: 1rem 2rem }
.account > .stack { align-content: start }
.story { font: 1.075rem/1.55 var(--font-heading) }
.ticks { display: grid; gap: .5rem; align-content: start }
h4 { font-family: var(--font-sans); font-size: .72rem }

@media (width >= 56rem) {
  .account { grid-template-columns: 1fr 20rem }
  .ticks { padding-inline-start: 1.5rem; border-inline-start: 1px solid var(--border) }
}
